import ./samples { frame_of }

// Returns the busy and the waiting time.
fn split(whole: Frame, names: [Text]) -> (Int, Int) {
  waits = Waits.new(names)
  (waits.busy_time(whole), waits.waiting_time(whole))
}

test "spaces around a name are dropped, and a repeated name counts once" {
  expect Waits.new(["vsync", " Wait for GPU ", "vsync\t"]).names.keys() == ["vsync", "Wait for GPU"]
}

test "a wait has exactly the name, at any depth" {
  whole = frame_of([("Vsync", 1), ("Render/Present/Vsync", 2), ("vsync", 4), ("Vsync 2", 8)])
  expect split(whole, ["Vsync"]) == (12_000, 3000)
  expect split(whole, []) == (15_000, 0)
}

test "what runs inside a wait is busy, unless it's named too" {
  whole = frame_of([("Render", 1), ("Jobs", 2), ("Jobs/Paths", 4), ("Jobs/Paths/Jobs", 8)])
  expect split(whole, ["Jobs"]) == (5000, 10_000)
  expect split(whole, ["Jobs", "Paths"]) == (1000, 14_000)
}

test "the frame itself is never a wait, though work that has its name can be" {
  expect split(frame_of([("(frame)", 3), ("", 7)], unit: 1us), ["(frame)"]) == (7, 3)
}
