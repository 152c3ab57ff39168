// Why judging just the frames that fall due keeps every verdict right.
part of verdicts

// Once an area is learned, a later frame changes no verdict.
proof fn verdicts_stand(found: [Stutter], seen: [Frame], latest: Frame, threshold: Threshold) {
  require seen.size >= 30 and are_verdicts(found, seen, 0, seen.size, threshold)

  claim are_verdicts(found, seen + [latest], 0, seen.size, threshold)

  spec longer = seen + [latest]
  filter_same(
    range_list(0, seen.size),
    at => is_slow(seen, at, threshold),
    at => is_slow(longer, at, threshold),
  )
}

// The verdicts on the frames that fall due with `latest` bring an area up to date.
proof fn verdicts_catch_up(
  earlier: [Stutter],
  due: [Stutter],
  seen: [Frame],
  latest: Frame,
  threshold: Threshold,
) {
  require are_verdicts(earlier, seen, 0, seen.size, threshold)
  require are_verdicts(due, seen + [latest], first_due(seen + [latest]), seen.size + 1, threshold)

  claim are_verdicts(earlier + due, seen + [latest], 0, seen.size + 1, threshold)

  // Until an area is learned, it has no earlier verdicts.
  if seen.size >= 30 { verdicts_stand(earlier, seen, latest, threshold) }
}

proof fn area_stays_judged(
  area: Text,
  frames: [Frame],
  latest: Frame,
  earlier: [Stutter],
  due: [Stutter],
  threshold: Threshold,
) {
  spec seen = seen_in(frames + [latest], latest.heading.area)

  require are_verdicts(due, seen, first_due(seen), seen.size, threshold)
  require every found in due { found.frame.heading.area == latest.heading.area }
  require is_area_judged(area, frames, earlier, threshold)

  claim is_area_judged(area, frames + [latest], earlier + due, threshold)

  if area == latest.heading.area {
    filter_all(due, found => found.frame.heading.area == area)
    verdicts_catch_up(found_in(earlier, area), due, seen_in(frames, area), latest, threshold)
  } else {
    filter_none(due, found => found.frame.heading.area == area)
  }
}

pub proof fn all_stay_judged(
  frames: [Frame],
  latest: Frame,
  earlier: [Stutter],
  due: [Stutter],
  threshold: Threshold,
) {
  spec seen = seen_in(frames + [latest], latest.heading.area)

  require are_verdicts(due, seen, first_due(seen), seen.size, threshold)
  require every found in due { found.frame.heading.area == latest.heading.area }

  claim if are_all_judged(frames, earlier, threshold) {
    are_all_judged(frames + [latest], earlier + due, threshold)
  }

  if are_all_judged(frames, earlier, threshold) {
    prove every area: Text {
      is_area_judged(area, frames + [latest], earlier + due, threshold)
    } by {
      area_stays_judged(area, frames, latest, earlier, due, threshold)
    }
  }
}

pub proof fn slow_frame_is_found(found: [Stutter], seen: [Frame], at: Int, threshold: Threshold) {
  require are_verdicts(found, seen, 0, seen.size, threshold) and is_slow(seen, at, threshold)

  claim any each in found { identical(each.frame, seen[at]) }

  prove range_list(0, seen.size)[at] == at
}

// A new frame changes the standing only of those in its own area.
pub proof fn unjudged_count_moves(frames: [Frame], latest: Frame) {
  spec here = seen_in(frames, latest.heading.area).size

  claim unjudged_count(frames + [latest])
    == unjudged_count(frames) + if here < 29 { 1 } else if here == 29 { -29 } else { 0 }

  earlier_frames_fall_due(frames, frames, latest)
}

proof fn earlier_frames_fall_due(earlier: [Frame], frames: [Frame], latest: Frame) {
  decreases earlier.size

  spec area = latest.heading.area
  claim earlier.count(each => seen_in(frames + [latest], each.heading.area).size < 30)
    == earlier.count(each => seen_in(frames, each.heading.area).size < 30)
      - if seen_in(frames, area).size == 29 { seen_in(earlier, area).size } else { 0 }

  if not earlier.is_empty() {
    earlier_frames_fall_due(earlier[..earlier.size - 1], frames, latest)
  }
}

// Of several values, one that's above all the rest isn't the median.
proof fn middle_is_another(values: [Size], top: Int) {
  require values.size >= 2 and 0 <= top < values.size
  require every at, value in values { at == top or value < values[top] }

  claim values.has(middle_of(values)) and middle_of(values) != values[top]

  spec sorted = values.sorted()
  prove every later in 0..sorted.size {
    every earlier in 0..later { sorted[earlier] < values[top] or sorted[later] < values[top] }
  }
}
