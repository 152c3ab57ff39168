// Which stutter is the latest, and jumping to it by l.
import io
import system { FakeDisk, FakeLog }
import extra/term_ui as ui
import ./samples { Playtest, only_render, watch }
import ./screen { Screen, down, escape, graph_in, left, right, up }

with Fs, Disk, FileInfo, FileControl = FakeDisk.new(), Log = FakeLog.new()

test "the latest stutter has the highest frame number, whichever is judged last" {
  var log = Playtest {}
  log.draw(1, [("Load", 200)], "cave")
  log.draw(1, [("Save", 50)], "camp")
  expect watch(log).latest_stutter is none

  for area in each(["cave", "camp"], ["camp", "cave"]) { log.draw(29, [("AI", 10)], area) }
  monitor = watch(log)
  latest = monitor.latest_stutter else panic("there are two stutters")
  expect latest.found.number() == 2 and monitor.causes[latest.cause].path == ["Save"]
}

test "l shows the latest stutter among its cause's examples, and changes no totals" {
  var screen = Screen.with_two_causes()
  for (keys, cause, title) in [
    ("", "A Paths", "1/2 · Frame 50 "),
    ("l", "B Save", "2/2 · Frame 150 in camp took 26.0 ms, usually 16.0 ms"),
    (left, "B Save", "1/2 · Frame 120 "),
    (escape, "A Paths", "1/2 · Frame 50 "),
  ] {
    text = screen.press(keys)
    expect text.contains(title) and ui.highlighted_text(screen.render()).contains(cause)
    expect text.contains("Paths 2 56.0 ms 60.0 ms -") and text.contains("Save 2 46.0 ms 40.0 ms -")
  }
}

test "what l chose stays when a newer stutter arrives, and one s saves it" {
  var screen = Screen.with_two_causes()
  _ = screen.press("l")
  screen.log.stutter(only_render, ("Paths", 30))
  expect screen.press("").contains("2/2 · Frame 150 ")
  expect screen.press("s").contains("Saved bugs/frame-150.txt")
  expect io.read_text("bugs/frame-150.txt").starts_with("Frame 150 in camp took 26.0 ms")
  expect screen.press("l").contains("2/3 · Frame 201 ")
  expect ui.highlighted_text(screen.render()).contains("A Paths")
  expect screen.press(right).contains("3/3 · Frame 100 ")
}

test "l does nothing until there's a stutter, and then goes by frame number" {
  var screen = Screen.with_empty_log()
  screen.log.stutter(only_render, ("Load", 50), frames_before: 4, frames_after: 5, area: "cave")
  before = screen.press("")
  expect screen.press("l") == before

  screen.log.stutter(only_render, ("Paths", 20), frames_before: 49, frames_after: 40)
  screen.log.draw(20, only_render, "cave")
  expect screen.press("").contains("Frame 5 in cave")
  expect screen.press("l").contains("Frame 60 in camp")
}

test "l ignores the log's times, and broken frames" {
  var screen = Screen.with_two_causes()
  screen.log.now = 0
  screen.log.stutter(only_render, ("Paths", 25), frames_before: 9)
  screen.log.stutter(only_render, ("Paths", 90), frames_before: 4)
  screen.log.text = screen.log.text.trim_suffix("drawn\n") + "junk\n"
  screen.log.log("drawn")
  screen.log.draw(5, only_render)
  text = screen.press("l")
  expect text.contains("220 frames 5 stutters 1 broken") and text.contains("2/3 · Frame 210 ")
}

test "l works while the tree has the whole screen, and puts its cursor on the blame" {
  var screen = Screen.with_two_causes(["Save"])
  text = screen.press("\r" + each("", up, "l" + up) + "l")
  expect text.contains("2/2 · Frame 150 ") and not text.contains("per bar")
  expect text.contains("Busy 16.0 ms, usually 16.0 ms. Waited 10.0 ms │")
  expect ui.highlighted_text(screen.render()).contains("Save (wait) ◀")
}

test "l leaves the focus where it is" {
  var on_causes = Screen.with_two_causes(), on_tree = Screen.with_two_causes()
  expect on_causes.press("l" + up).contains("Frame 50 ")
  expect on_tree.press("\tl" + up).contains("Frame 150 ")
  expect ui.highlighted_text(on_tree.render()).contains("(frame)")
}

test "l leaves the graph alone" {
  var screen = Screen.with_two_causes(["Save"])
  _ = screen.press("+w")
  before = screen.render().text()
  expect screen.press("l").contains("8 frames per bar · busy")
  expect graph_in(screen.render().text()) == graph_in(before)
}

test "? lists l, which does nothing while a list is open" {
  var screen = Screen.with_two_causes()
  key = each("?", "b")
  expect screen.press(key + "l").contains("l Jump to the latest stutter") == (key == "?")
  expect screen.press(escape).contains("1/2 · Frame 50 ")
}

// Load stutters by 40 ms in every tenth frame from 51 to 141, and by `last_ms` in frame 151.
fn Screen.with_eleven_loads(last_ms: Int = 20) -> Screen {
  var screen = Screen.new()
  screen.stutter("Save", 20)
  for _ in 0..10 { screen.stutter("Load", 40) }
  screen.stutter("Load", last_ms)
  screen
}

test "a latest stutter that isn't among the ten worst comes after them, and displaces none" {
  var screen = Screen.with_eleven_loads(each(20, 40))
  expect screen.press("").contains("1/10 · Frame 51 ")
  expect screen.press("l").contains("11/11 · Frame 151 ")
  for rank in reverse 0..10 {
    expect screen.press(left).contains(" {rank + 1}/11 · Frame {51 + 10 * rank} ")
  }

  expect screen.press(right.repeat(12)).contains("11/11 · Frame 151 ")
  expect screen.press("s").contains("Saved bugs/frame-151.txt")
  expect screen.press(each(escape, down + up)).contains("1/10 · Frame 51 ")
}

test "the eleventh example stays last when a worse stutter arrives, until l finds that one" {
  (key, title) = each((left, "10/11 · Frame 131 "), (right, "11/11 · Frame 151 "))
  var screen = Screen.with_eleven_loads()
  expect screen.press("l" + left).contains("10/11 · Frame 141 ")
  screen.stutter("Load", 90)
  expect screen.press("").contains("Outranked · Frame 141 ")
  expect screen.press(key).contains(title)
  expect screen.press("l").contains("1/10 · Frame 161 ")
}

test "the latest stutter keeps the numbers that it was judged by" {
  var screen = Screen.with_eleven_loads()
  screen.log.draw(200, [("Render", 3), ("Load", 2)])
  text = screen.press("l")
  expect text.contains("Now in camp, usually 5.0 ms")
  expect text.contains("Frame 151 in camp took 30.0 ms, usually 10.0 ms")
  expect text.contains("Load ◀ 1 20.0 20.0 0.0 +20.0")
}
