import system { FakeDisk, FakeLog }
import tasks
import ./samples { frame_of, stutter_of }
import ./screen { Screen, left, right }

with Fs, Disk, FileInfo, FileControl = FakeDisk.new(), Log = FakeLog.new()

test "a report has the cause, where to find the frame, and the whole tree" {
  slow = frame_of([("Render", 7), ("Update", 1), ("Update/AI", 30)], 41, "camp", 5000)
  found = stutter_of(slow, [("Render", 8), ("Update", 1), ("Update/AI", 2)])
  expect text("game.log", Cause.new(found), found) == """
    Frame 41 in camp took 38.0 ms, usually 11.0 ms

    Cause:   Update > AI
    Cost:    30.0 ms of its own, usually 2.0 ms
    So far:  1 stutter in camp, losing 27.0 ms
    Beat:    none found
    Log:     game.log, line 1, time 5000

    Times are in ms. Own time leaves out children.
    Usual is the median of 1 ordinary frame in camp.

    Calls  Total   Own  Usual own  Change  Work
        1   38.0   0.0        0.0     0.0  (frame)
        2   31.0   1.0        1.0     0.0    Update
        1   30.0  30.0        2.0   +28.0      AI ◀
        1    7.0   7.0        8.0    -1.0    Render

    """
}

test "with waits named, a report splits the frame's time, and lists and marks them" {
  slow = frame_of([("Render", 13), ("Paths", 5), ("Vsync", 14)], 60)
  found = stutter_of(slow, [("Render", 13), ("Vsync", 3)], ["Vsync", " Jobs ", "Vsync"])
  expect text("game.log", Cause.new(found), found) == """
    Frame 60 in camp took 32.0 ms, usually 16.0 ms

    Cause:   Paths
    Cost:    5.0 ms of its own, usually 0.0 ms
    Time:    Busy 18.0 ms, usually 13.0 ms. Waited 14.0 ms, excused
    Waits:   Vsync, Jobs
    So far:  1 stutter in camp, losing 16.0 ms
    Beat:    none found
    Log:     game.log, line 1, time 0

    Times are in ms. Own time leaves out children.
    Usual is the median of 1 ordinary frame in camp.

    Calls  Total   Own  Usual own  Change  Work
        1   32.0   0.0        0.0     0.0  (frame)
        1    5.0   5.0        0.0    +5.0    Paths ◀
        1   14.0  14.0        3.0   +11.0    Vsync (wait)
        1   13.0  13.0       13.0     0.0    Render

    """
}

test "escapes in the log don't reach whoever prints the report" {
  found = stutter_of(frame_of([("\x1b[2J", 30)], area: "\x1b[H"), [("AI", 1)])
  expect not text("game.log", Cause.new(found), found).contains("\x1b")
}

test "monitors that save the same frame at once each get their own file" {
  run_as_written()
  io.make_folders("bugs")
  io.save("bugs/frame-7.txt", "yesterday's")
  paths = tasks.map_index(3, at => save("bugs", 7, "report {at}"))
  expect paths.map(path => io.read_text(path)) == ["report 0", "report 1", "report 2"]
  expect io.read_text("bugs/frame-7.txt") == "yesterday's"
}

test "s saves the stutter that's on the screen, even after worse ones have arrived" {
  var screen = Screen.new()
  screen.stutter("Load", 30)
  screen.stutter("Load", 20)
  expect screen.press(right).contains("Frame 51")
  for _ in 0..10 { screen.stutter("Load", 40) }
  expect screen.press("s").contains("Saved bugs/frame-51.txt")
  expect io.read_text("bugs/frame-51.txt").starts_with("Frame 51 in camp took 30.0 ms")
  expect screen.press("s").contains("Saved bugs/frame-51-2.txt")
  expect not screen.press(left).contains("Saved")
}

test "the costliest cause is shown first, and its report has its own totals and beat" {
  var screen = Screen.new()
  screen.stutter("Save", 90)
  for _ in 0..5 { screen.stutter("Load", 30) }
  expect screen.press("").contains("1/5 · Frame 51")
  expect screen.press("s").contains("Saved bugs/frame-51.txt")
  expect io.read_text("bugs/frame-51.txt")
    .contains("So far:  5 stutters in camp, losing 150.0 ms\nBeat:    every 130.0 ms\n")
}

test "a save that fails says so" {
  var screen = Screen.new()
  screen.stutter("Load", 30)
  Fs.free_bytes = 0
  expect screen.press("s").contains("Not saved") and not io.exists("bugs/frame-41.txt")
}
