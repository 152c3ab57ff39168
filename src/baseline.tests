import ./samples { Cost, frame_of }

fn Baseline.add_many(edit self, count: Int, costs: [Cost]) {
  for _ in 0..count { @add(frame_of(costs)) }
}

test "a stutter has to pass both marks" {
  threshold = Threshold {}
  expect threshold.is_stutter(22_400, 16_000) and not threshold.is_stutter(22_399, 16_000)
  expect threshold.is_stutter(6_000, 2_000) and not threshold.is_stutter(5_999, 2_000)
  expect not Threshold { percent: 1, extra: 0s }.is_stutter(0, 0)
}

test "work is matched by its path, in whatever order it ran" {
  var baseline = Baseline.new("camp")
  baseline.add_many(3, [("Update/Sort", 1), ("Render/Sort", 5)])
  subject = frame_of([("Render/Sort", 9), ("Update/Sort", 9), ("Save/Sort", 9)])
  expect baseline.compare(subject, Threshold {}).usual
    == Usual { duration: 6000, busy: 6000, own: [0, 0, 5000, 0, 1000, 0, 0], frame_count: 3 }
}

test "stutters aren't among the ordinary frames" {
  var baseline = Baseline.new("camp")
  for ms in [10, 90, 11, 90, 12] { baseline.add(frame_of([("AI", ms)])) }
  usual = baseline.compare(frame_of([("AI", 90)]), Threshold {}).usual
  expect usual.own == [0, 11_000] and usual.frame_count == 3
}

test "work that most frames skip usually costs nothing" {
  var baseline = Baseline.new("camp")
  baseline.add_many(3, [("AI", 10)])
  baseline.add_many(2, [("AI", 10), ("Save", 2)])
  expect baseline.compare(frame_of([("Save", 30)]), Threshold {}).usual.own == [0, 0]
}

test "a lasting slowdown becomes usual once it fills over half of the window" {
  var baseline = Baseline.new("camp")
  baseline.add_many(500, [("AI", 10)])
  baseline.add_many(60, [("AI", 30)])
  expect baseline.usual_duration() == 10_000
  baseline.add_many(1, [("AI", 30)])
  expect baseline.usual_duration() == 30_000 and baseline.frames.size == 120
}

test "the usual busy time is the median of the last 120 frames, stutters included" {
  var baseline = Baseline.new("camp", Waits.new(["Vsync"]))
  baseline.add_many(500, [("AI", 10), ("Vsync", 6)])
  baseline.add_many(60, [("AI", 13), ("Vsync", 3)])
  expect baseline.usual_busy() == 10_000
  baseline.add_many(1, [("AI", 90)])
  expect baseline.usual_busy() == 13_000 and baseline.usual_duration() == 16_000
}
