// Why judging just the frames that fall due keeps every verdict right.
part of verdicts

// Once an area is learned, a later frame changes no verdict.
proof fn verdicts_stand(found: [Stutter], seen: [Frame], latest: Frame, threshold: Threshold) {
  require seen.size >= 30 and are_verdicts(found, seen, 0, seen.size, threshold)

  claim are_verdicts(found, seen + [latest], 0, seen.size, threshold)

  spec longer = seen + [latest]
  prove every at in 0..seen.size { identical(peers(longer, at), peers(seen, at)) }
  filter_same(
    range_list(0, seen.size),
    at => is_slow(seen, at, threshold),
    at => is_slow(longer, at, threshold),
  )
}

proof fn verdicts_join(
  first: [Stutter],
  second: [Stutter],
  seen: [Frame],
  from: Int,
  middle: Int,
  to: Int,
  threshold: Threshold,
) {
  require from <= middle <= to
  require are_verdicts(first, seen, from, middle, threshold)
  require are_verdicts(second, seen, middle, to, threshold)

  claim are_verdicts(first + second, seen, from, to, threshold)

  range_list_join(from, middle, to)
  filter_join(range_list(from, middle), range_list(middle, to), at => is_slow(seen, at, threshold))
}

// The verdicts on the frames that fall due with `latest` bring an area up to date.
proof fn verdicts_catch_up(
  earlier: [Stutter],
  due: [Stutter],
  seen: [Frame],
  latest: Frame,
  threshold: Threshold,
) {
  require are_verdicts(earlier, seen, 0, seen.size, threshold)
  require are_verdicts(due, seen + [latest], first_due(seen + [latest]), seen.size + 1, threshold)

  claim are_verdicts(earlier + due, seen + [latest], 0, seen.size + 1, threshold)

  if seen.size < 30 {
    prove earlier.is_empty()
  } else {
    verdicts_stand(earlier, seen, latest, threshold)
    verdicts_join(earlier, due, seen + [latest], 0, seen.size, seen.size + 1, threshold)
  }
}

proof fn area_stays_judged(
  area: Text,
  frames: [Frame],
  latest: Frame,
  earlier: [Stutter],
  due: [Stutter],
  threshold: Threshold,
) {
  spec seen = seen_in(frames + [latest], latest.heading.area)

  require are_verdicts(due, seen, first_due(seen), seen.size, threshold)
  require every found in due { found.frame.heading.area == latest.heading.area }
  require is_area_judged(area, frames, earlier, threshold)

  claim is_area_judged(area, frames + [latest], earlier + due, threshold)

  filter_join(earlier, due, found => found.frame.heading.area == area)
  if area == latest.heading.area {
    filter_all(due, found => found.frame.heading.area == area)
    prove identical(seen, seen_in(frames, area) + [latest])
    verdicts_catch_up(found_in(earlier, area), due, seen_in(frames, area), latest, threshold)
  } else {
    filter_none(due, found => found.frame.heading.area == area)
    prove identical(found_in(earlier + due, area), found_in(earlier, area))
    prove identical(seen_in(frames + [latest], area), seen_in(frames, area))
  }
}

pub proof fn all_stay_judged(
  frames: [Frame],
  latest: Frame,
  earlier: [Stutter],
  due: [Stutter],
  threshold: Threshold,
) {
  spec seen = seen_in(frames + [latest], latest.heading.area)

  require are_verdicts(due, seen, first_due(seen), seen.size, threshold)
  require every found in due { found.frame.heading.area == latest.heading.area }

  claim if are_all_judged(frames, earlier, threshold) {
    are_all_judged(frames + [latest], earlier + due, threshold)
  }

  if are_all_judged(frames, earlier, threshold) {
    prove every area: Text {
      is_area_judged(area, frames + [latest], earlier + due, threshold)
    } by {
      area_stays_judged(area, frames, latest, earlier, due, threshold)
    }
  }
}

// Of several values, one that's above all the rest isn't the median.
proof fn middle_is_another(values: [Size], top: Int) {
  require values.size >= 2 and 0 <= top < values.size
  require every at, value in values { at == top or value < values[top] }

  claim values.has(middle_of(values)) and middle_of(values) != values[top]

  spec sorted = values.sorted()
  prove every later in 0..sorted.size {
    every earlier in 0..later { sorted[earlier] < values[top] or sorted[later] < values[top] }
  }

  prove sorted[(values.size - 1) / 2] <= sorted[values.size - 1]
}
