import system { FakeDisk, FakeLog }
import extra/term_ui as ui
import ./screen { Screen, down, end, escape, left, right, up }

with Fs, Disk, FileInfo, FileControl = FakeDisk.new(), Log = FakeLog.new()

test "the arrows move among causes and their examples" {
  var screen = Screen.new()
  expect screen.press(down + right).contains("No stutters yet")
  screen.stutter("Update/AI", 30)
  screen.stutter("Update/AI", 50)
  screen.stutter("Save", 20)
  expect screen.press(left).contains("1/2 · Frame 51 in camp took 60.0 ms, usually 10.0 ms")
  expect screen.press("").contains("AI ◀ 2 52.0 52.0 2.0 +50.0")
  expect screen.press(right + right).contains("2/2 · Frame 41")
  expect screen.press(down).contains("1/1 · Frame 61")
  expect screen.press(up).contains("1/2 · Frame 51")
}

test "the worst stutter is shown until the user chooses one, which then stays" {
  var screen = Screen.new()
  screen.stutter("Save", 20)
  expect screen.press("").contains("Frame 41")
  screen.stutter("Load", 30)
  expect screen.press("").contains("Frame 51")
  expect screen.press(down).contains("Frame 41")

  for _ in 0..10 { screen.stutter("Save", 40) }
  expect screen.press("").contains("Outranked · Frame 41")
  expect ui.highlighted_text(screen.render()).contains("Save")
  expect screen.press(left).contains("10/10 · Frame 151")
  expect screen.press(escape).contains("1/10 · Frame 61")
}

test "a tall tree opens at the work that's blamed, and Tab lets it scroll" {
  var screen = Screen.new()
  screen.stutter("Visit/".repeat(30) + "Up", 20)
  text = screen.press("")
  expect text.contains("Up ◀") and not text.contains("Render")
  expect screen.press("\t" + end).contains("Render")
}

test "Enter gives the tree the whole screen, and holds it there" {
  var screen = Screen.new()
  screen.stutter("Save", 20)
  expect not screen.press("\r").contains("per bar")
  screen.stutter("Load", 90)
  text = screen.press(each("\r", escape))
  expect text.contains("per bar") and text.contains("Frame 41")
  expect screen.press(up).contains("Frame 51")
}

test "Tab gives the tree the focus, and after Enter twice the causes have it again" {
  (keys, title) = each(("\t", "Frame 50 "), ("\t\r\r", "Frame 120 "))
  var screen = Screen.with_two_causes()
  expect screen.press(keys + down).contains(title)
}

test "any keys work at any size, while stutters arrive" (columns: u8, rows: u8, choices: [u8; 12]) {
  var screen = Screen.new(Int(columns) / 2, Int(rows) / 6, each<List<Text>>([], ["Step", "Typo"]))
  for choice in choices {
    if choice % 3 == 0 { screen.stutter("Job {choice % 4}/Step", Int(choice)) }
    _ = screen.render()
    events = screen.session.active_events()
    screen.session.send_event(events[choice % events.size])
  }

  _ = screen.render()
  if screen.state.shown() is some(shown) {
    expect shown.example.blamed_path() == screen.state.monitor.causes[shown.cause].path
  }
}
