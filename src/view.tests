import io
import system { FakeDisk, FakeLog }
import ./samples { Cost, Playtest, missed_refresh, on_time, only_render }
import ./screen { Screen, down, end, escape, graph_in, left, right, up }

with Fs, Disk, FileInfo, FileControl = FakeDisk.new(), Log = FakeLog.new()

test "causes are listed by the time that they lost, with their beats" {
  var screen = Screen.new()
  screen.stutter("Save", 90)
  for _ in 0..5 { screen.stutter("Update/AI", 30) }
  text = screen.press("")
  expect text.contains("6 stutters")
  (_, below) = text.cut_text("Update > AI 5 40.0 ms 150.0 ms every 130.0 ms")
  expect below is some(rest) and rest.contains("Save 1 100.0 ms 90.0 ms -")
}

test "a long path keeps its innermost names" {
  names: List<Text> = ["Update", "World", "Camp", "Fire"]
  expect fit_path(names, 28) == "Update > World > Camp > Fire"
  expect fit_path(names, 15) == "… > Camp > Fire"
  expect fit_path(names, 0) == "… > Fire"
}

test "the arrows move among causes and their examples" {
  var screen = Screen.new()
  expect screen.press(down + right).contains("No stutters yet")
  screen.stutter("Update/AI", 30)
  screen.stutter("Update/AI", 50)
  screen.stutter("Save", 20)
  expect screen.press(left).contains("1/2 · Frame 51 in camp took 60.0 ms, usually 10.0 ms")
  expect screen.press("").contains("AI ◀ 2 52.0 52.0 2.0 +50.0")
  expect screen.press(right + right).contains("2/2 · Frame 41")
  expect screen.press(down).contains("1/1 · Frame 61")
  expect screen.press(up).contains("1/2 · Frame 51")
}

test "the worst stutter is shown until the user chooses one, which then stays" {
  var screen = Screen.new()
  screen.stutter("Save", 20)
  expect screen.press("").contains("Frame 41")
  screen.stutter("Load", 30)
  expect screen.press("").contains("Frame 51")
  expect screen.press(down).contains("Frame 41")

  for _ in 0..10 { screen.stutter("Save", 40) }
  expect screen.press("").contains("Outranked · Frame 41")
  expect ui.highlighted_text(screen.render()).contains("Save")
  expect screen.press(left).contains("10/10 · Frame 151")
  expect screen.press(escape).contains("1/10 · Frame 61")
}

test "a tall tree opens at the work that's blamed, and Tab lets it scroll" {
  var screen = Screen.new()
  screen.stutter("Visit/".repeat(30) + "Up", 20)
  text = screen.press("")
  expect text.contains("Up ◀") and not text.contains("Render")
  expect screen.press("\t" + end).contains("Render")
}

test "the times of a long freeze aren't cut short" {
  var screen = Screen.new()
  screen.stutter("Load", 12_345)
  expect screen.press("").contains("Load ◀ 1 12345.0 12345.0 0.0 +12345.0")
}

test "a long name doesn't push out the mark of blame" {
  var screen = Screen.new()
  screen.stutter("World/Tick/NavigationSystem::RebuildDirtyTiles", 30)
  expect screen.press("").contains("… ◀ 1 30.0 30.0")
}

test "the mark of blame stays when there's no room for any of the name" {
  var screen = Screen.new(47)
  screen.stutter("Load", 30)
  expect screen.press("").contains("│ ◀ 1 30.0 30.0")
}

test "only names are ever cut short" (digits: u8, name_size: u8, depth: u8, spare_columns: u8) {
  var screen = Screen.new(80 + Int(spare_columns) % 60)
  screen.stutter("Save", 10)
  _ = screen.render()

  ms = 20 * 10.pow(Int(digits) % 11)
  screen.stutter("Tick/".repeat(Int(depth) % 12) + "x".repeat(1 + Int(name_size) % 80), ms)
  text = screen.press("")
  expect text.contains(" ◀ 1 {ms}.0 {ms}.0 0.0 +{ms}.0")
  expect text.contains(" 1 {wording.span((ms + 10) * 1ms)} {wording.span(ms * 1ms)} -")
}

test "s saves the stutter that's on the screen, even after worse ones have arrived" {
  var screen = Screen.new()
  screen.stutter("Load", 30)
  screen.stutter("Load", 20)
  expect screen.press(right).contains("Frame 51")
  for _ in 0..10 { screen.stutter("Load", 40) }
  expect screen.press("s").contains("Saved bugs/frame-51.txt")
  expect io.read_text("bugs/frame-51.txt").starts_with("Frame 51 in camp took 30.0 ms")
  expect screen.press("s").contains("Saved bugs/frame-51-2.txt")
  expect not screen.press(left).contains("Saved")
}

test "the costliest cause is shown first, and its report has its own totals and beat" {
  var screen = Screen.new()
  screen.stutter("Save", 90)
  for _ in 0..5 { screen.stutter("Load", 30) }
  expect screen.press("").contains("1/5 · Frame 51")
  expect screen.press("s").contains("Saved bugs/frame-51.txt")
  expect io.read_text("bugs/frame-51.txt")
    .contains("So far:  5 stutters in camp, losing 150.0 ms\nBeat:    every 130.0 ms\n")
}

test "the screen follows the player into a new area, and counts stray lines" {
  var screen = Screen.new()
  screen.log.log("start Loading")
  screen.log.draw(29, [("Render", 20)], "cave")
  expect screen.press("").contains("Learning what's usual in cave")
  screen.log.draw(1, [("Render", 20)], "cave")
  text = screen.press("")
  expect text.contains("Now in cave, usually 20.0 ms") and text.contains("1 stray line")
}

test "a save that fails says so" {
  var screen = Screen.new()
  screen.stutter("Load", 30)
  Fs.free_bytes = 0
  expect screen.press("s").contains("Not saved") and not io.exists("bugs/frame-41.txt")
}

test "a long name doesn't push out an unjudged area's numbers" {
  var screen = Screen.new()
  screen.log.draw(1, [("Load", 2000)], "Levels/Keep/".repeat(10))
  text = screen.press("b")
  expect text.contains("…: 1 frame, the longest is frame 41 at 2.0 s")
  expect text.contains("None are broken.")
}

test "a crowded top line cuts short neither a count nor the status" {
  var screen = Screen.new(each(60..=90))
  screen.log.draw(29, [("Load", 20)], "doorway")
  screen.log.text.add("0 drawn\njunk\n".repeat(100))
  expect screen.press("")
    .contains("169 frames 0 stutters 100 broken 29 unjudged 100 stray lines following ╭")
  expect screen.render().text().lines()[0].contains("29 unjudged")
}

test "Enter gives the tree the whole screen, and holds it there" {
  var screen = Screen.new()
  screen.stutter("Save", 20)
  expect not screen.press("\r").contains("per bar")
  screen.stutter("Load", 90)
  text = screen.press(each("\r", escape))
  expect text.contains("per bar") and text.contains("Frame 41")
  expect screen.press(up).contains("Frame 51")
}

test "any keys work at any size, while stutters arrive" (columns: u8, rows: u8, choices: [u8; 12]) {
  var screen = Screen.new(Int(columns) / 2, Int(rows) / 6, each<List<Text>>([], ["Step", "Typo"]))
  for choice in choices {
    if choice % 3 == 0 { screen.stutter("Job {choice % 4}/Step", Int(choice)) }
    _ = screen.render()
    events = screen.session.active_events()
    screen.session.send_event(events[choice % events.size])
  }

  _ = screen.render()
  if screen.state.shown() is some(shown) {
    expect shown.example.blamed_path() == screen.state.monitor.causes[shown.cause].path
  }
}

test "with waits named, a long area doesn't push out the rest of the graph's title" {
  var screen = Screen.with_empty_log(waits: ["Vsync"])
  screen.log.draw(30, on_time, "Levels/Keep/".repeat(10))
  expect screen.press("").contains("…, usually 16.0 ms (13.0 busy) · 16 frames per bar ╮")
}

test "a long name doesn't push out the mark of a wait" {
  name = "Renderer::WaitForTheNextVerticalBlankOfTheDisplay"
  var screen = Screen.with_vsync([name], [("Render/{name}", 40), (name, 1)])
  text = screen.press("")
  expect text.contains("A … > Renderer::") and text.contains("… (wait) 10 41.0 ms")
  expect text.contains("… (wait) ◀ 1 40.0") and text.contains("… (wait) 1 1.0")
}

test "each name in the warning is either shown or counted" (
  sizes: [u8; 12],
  count: u8,
  spare_columns: u8,
) {
  names = List.filled_by(1 + Int(count) % 12, at => "{at}" + "x".repeat(Int(sizes[at]) % 24))
  var screen = Screen.with_empty_log(60 + Int(spare_columns) % 60, waits: names)
  screen.log.draw(30, on_time)
  text = screen.render().text()
  line = text.lines()[1].trim_end()
  shown = line.count("\"") / 2
  quoted = names[..shown].map(name => "\"{name}\"").join(", ")
  rest = if shown < names.size { " and {names.size - shown} more" } else { "" }
  expect shown > 0 and line == "No work named {quoted}{rest}"
}

test "the warning shows as many names as fit, and at least a part of the first" {
  names: List<Text> = ["Wait for vsync", "a", "b"]
  expect name_warning(names, 40) == `No work named "Wait for vsync", "a", "b"`
  expect name_warning(names, 39) == `No work named "Wait for vs…" and 2 more`
}
