// The remark on blamed work that runs in only some of the ordinary frames.
import io
import system { FakeDisk, FakeLog }
import ./samples { Cost }
import ./screen { Screen, right }

with Fs, Disk, FileInfo, FileControl = FakeDisk.new(), Log = FakeLog.new()

// Physics runs in every third frame, and in every 60th, AI takes `slow_ai_ms`.
fn Screen.with_steady_physics(slow_ai_ms: Int) -> Screen {
  var screen = Screen.with_empty_log()
  for number in 1..=600 {
    var costs: List<Cost> = [("AI", if number % 60 == 0 { slow_ai_ms } else { 2 }), ("Render", 14)]
    if number % 3 == 0 { costs.push(("Physics", 6)) }
    screen.log.draw(1, costs)
  }

  screen
}

test "blame on work that runs in only some frames comes with a remark" {
  (keys, number, remark) = each(
    ("s", 60, "Runs in 19 of 59 ordinary frames, at 6.0 ms"),
    (right + "s", 120, "Runs in 38 of 118 ordinary frames, at 6.0 ms"),
  )
  var screen = Screen.with_steady_physics(7)
  text = screen.press(keys)
  expect text.contains("10 stutters") and text.contains("A Physics 10 27.0 ms")
  expect text.contains("Physics ◀ 1 6.0 6.0 0.0 +6.0") and text.contains(remark)
  saved = io.read_text("bugs/frame-{number}.txt")
  expect saved.contains("6.0 ms of its own, usually 0.0 ms") and saved.contains(remark)
}

test "there's no remark on such work if it isn't blamed" {
  var screen = Screen.with_steady_physics(12)
  text = screen.press("s")
  expect text.contains("A AI 10 32.0 ms") and not text.contains("Runs in")
  expect not io.read_text("bugs/frame-60.txt").contains("Runs in")
}

test "the remark is for work that ran in at least one ordinary frame, and at most half" {
  (runs, ms) = (each(0, 1, 20, 21), each(0, 2))
  var screen = Screen.with_empty_log()
  screen.log.draw(runs, [("Render", 10), ("Update/Sort", ms)])
  screen.log.draw(40 - runs, [("Render", 10), ("Render/Sort", 1)])
  screen.log.draw(1, [("Render", 10), ("Update/Sort", 30)])
  text = screen.press(each("", "\r"))
  expect text.contains("Runs in") == (1 <= runs <= 20)
  expect text.contains("Runs in {runs} of 40 ordinary frames, at {ms}.0 ms") == (1 <= runs <= 20)
}
