import ./samples { Cost, frame_of, on_time, stutter_of }

fn blamed_for(ordinary: [Cost], slow: [Cost], waits: [Text] = []) -> Text {
  stutter_of(frame_of(slow), ordinary, waits).blamed_path().join("/")
}

test "blame goes to the largest increase, and not to the largest cost" {
  expect blamed_for([("Render", 20), ("AI", 1)], [("Render", 22), ("AI", 15)]) == "AI"
}

test "an increase is measured in time, and not as a ratio" {
  expect blamed_for([("Render", 20), ("AI", 1)], [("Render", 30), ("AI", 9)]) == "Render"
}

test "a parent isn't blamed for its children, even if they share the increase" {
  ordinary = [("Update", 1), ("Update/AI", 1), ("Update/Physics", 1)]
  expect blamed_for(ordinary, [("Update", 2), ("Update/AI", 8), ("Update/Physics", 9)])
    == "Update/Physics"
  expect blamed_for(ordinary, [("Update", 10), ("Update/AI", 8), ("Update/Physics", 9)]) == "Update"
}

test "many quick calls add up" {
  slow = List.filled(30, ("Torch", 1)) + [("AI", 12)]
  expect blamed_for([("Torch", 1), ("AI", 2)], slow) == "Torch"
}

test "work that's new grew by all of its time" {
  expect blamed_for([("AI", 10)], [("AI", 18), ("Save", 9)]) == "Save"
}

test "a tie goes to the work that took longer, and then to the first" {
  expect blamed_for([("a", 1), ("b", 2)], [("a", 11), ("b", 12)]) == "b"
  expect blamed_for([("a", 1), ("b", 1)], [("a", 11), ("b", 11)]) == "a"
}

test "time that no work covers is blamed on the frame itself" {
  found = stutter_of(frame_of([("AI", 11), ("", 39)]), [("AI", 10)])
  expect found.blamed == root and found.growth(root) == 39_000 and found.excess() == 40_000
}

test "a wait is excused only if the work overran a usual frame, and the wait didn't" {
  (paths, vsync, blamed) =
    each((3001, 16_000, "Paths"), (3000, 16_000, "Vsync"), (3001, 16_001, "Vsync"))
  slow = frame_of([("Render", 13_000), ("Paths", paths), ("Vsync", vsync)], unit: 1us)
  found = stutter_of(slow, on_time, ["Vsync"])
  expect found.blamed_path() == [blamed] and found.are_waits_excused == (blamed == "Paths")
}

test "time that no work covers can excuse a wait" {
  slow = frame_of([("Render", 13_000), ("", 5000), ("Vsync", 14_000)], unit: 1us)
  found = stutter_of(slow, on_time, ["Vsync", "(frame)"])
  expect found.blamed == root and found.are_waits_excused
}

test "a wait isn't excused by jobs that ran together, unless one of them grew" {
  var known = Baseline.new("camp", Waits.new(["Vsync"]))
  for (first, second) in [("a", "b"), ("b", "c"), ("a", "c")] {
    known.add(frame_of([(first, 6), (second, 6), ("Vsync", 4)]))
  }

  (ms, blamed) = each((6, "Vsync"), (7, "c"))
  slow = frame_of([("a", 6), ("b", 6), ("c", ms), ("Vsync", 14)])
  expect Stutter.new(slow, known, Threshold {}).blamed_path() == [blamed]
}

test "ties outside an excused wait are broken like any others" {
  ordinary = [("Vsync", 3), ("a", 4), ("b", 5), ("c", 5)]
  expect blamed_for(ordinary, [("Vsync", 14), ("a", 6), ("b", 7), ("c", 7)], ["Vsync"]) == "b"
}
