pub spec fn middle_of(values: [Size]) -> Size { values.sorted().get((values.size - 1) / 2) else 0 }

// Of an even number of values, this is the lower of the middle two.
pub fn median(take values: List<Size>) -> Size {
  require not values.is_empty()

  claim result == middle_of(old values)
  claim (old values).has(result)
  claim (old values).count(value => value < result) * 2 < old values.size
  claim (old values).count(value => value > result) * 2 <= old values.size

  middle = (values.size - 1) / 2
  values.sort()
  prove values[middle..].count(value => value < values[middle]) == 0
  prove values[..middle + 1].count(value => value > values[middle]) == 0
  proof count_join(values[..middle], values[middle..], value => value < values[middle])
  proof count_join(values[..middle + 1], values[middle + 1..], value => value > values[middle])
  values[middle]
}

expect median([7]) == 7
expect median([900, 1, 2]) == 2
expect median([4, 1, 3, 2]) == 2
