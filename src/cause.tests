import ./samples { frame_of, stutter_of }

// A stutter at the given second of a game that draws 60 frames in each, usually in 10 ms.
fn slow_save(second: Size, ms: Int, area: Str = "camp") -> Stutter {
  stutter_of(frame_of([("Save", ms)], second * 60, area, second * 1_000_000), [("Save", 10)])
}

test "a cause adds up all its stutters, including those that it doesn't keep" {
  var cause = Cause.new(slow_save(0, 50, "forest"))
  for second in 1..=20 { cause.add(slow_save(second, 30)) }
  expect cause.path == ["Save"] and cause.count == 21 and cause.lost == 440ms
  expect cause.areas.keys() == ["forest", "camp"] and cause.rhythm.beat() == 1_000_000
}

test "the ten longest are kept, and of equals the earliest" (lengths: [u8; 25]) {
  all = List.filled_by(lengths.size, at => slow_save(at, 20 + Int(lengths[at] % 16)))
  var cause = Cause.new(all[0])
  for found in all[1..] { cause.add(found) }
  ranked = all.sorted_by(found => -found.frame.duration).map(found => found.number())
  expect cause.worst.examples.map(found => found.number()) == ranked[..10]
}
