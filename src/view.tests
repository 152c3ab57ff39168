// The top line, the warning below it and the list of causes. Other parts of the screen are tested
// with their topics.
import ./samples { on_time, only_render }
import ./screen { Screen }

test "the screen follows the player into a new area, and counts stray lines" {
  var screen = Screen.new()
  screen.log.log("start Loading")
  screen.log.draw(29, [("Render", 20)], "cave")
  expect screen.press("").contains("Learning what's usual in cave")
  screen.log.draw(1, [("Render", 20)], "cave")
  text = screen.press("")
  expect text.contains("Now in cave, usually 20.0 ms") and text.contains("1 stray line")
}

test "neither a pause between frames nor an unfinished frame is shown" {
  var screen = Screen.with_empty_log()
  screen.log.draw(100, only_render)
  screen.log.now += 500_000
  screen.log.draw(100, only_render)
  screen.log.text.add("3700000 frame camp\n3700000 start Paths\n")
  expect screen.press("").contains("200 frames 0 stutters following")

  screen.log.text.add("8700000 end Paths\n8700000 drawn\n")
  text = screen.press("")
  expect text.contains("Frame 201 in camp took 5000.0 ms") and text.contains("Paths ◀")
}

test "a crowded top line cuts short neither a count nor the status" {
  var screen = Screen.new(each(60..=90))
  screen.log.draw(29, [("Load", 20)], "doorway")
  screen.log.text.add("0 drawn\njunk\n".repeat(100))
  expect screen.press("")
    .contains("169 frames 0 stutters 100 broken 29 unjudged 100 stray lines following ╭")
  expect screen.render().text().lines()[0].contains("29 unjudged")
}

test "each name in the warning is either shown or counted" (
  sizes: [u8; 12],
  count: u8,
  spare_columns: u8,
) {
  names = List.filled_by(1 + Int(count) % 12, at => "{at}" + "x".repeat(Int(sizes[at]) % 24))
  var screen = Screen.with_empty_log(60 + Int(spare_columns) % 60, waits: names)
  screen.log.draw(30, on_time)
  text = screen.render().text()
  line = text.lines()[1].trim_end()
  shown = line.count("\"") / 2
  quoted = names[..shown].map(name => "\"{name}\"").join(", ")
  rest = if shown < names.size { " and {names.size - shown} more" } else { "" }
  expect shown > 0 and line == "No work named {quoted}{rest}"
}

test "the warning shows as many names as fit, and at least a part of the first" {
  names: List<Text> = ["Wait for vsync", "a", "b"]
  expect name_warning(names, 40) == `No work named "Wait for vsync", "a", "b"`
  expect name_warning(names, 39) == `No work named "Wait for vs…" and 2 more`
}

test "causes are listed by the time that they lost, with their beats" {
  var screen = Screen.new()
  screen.stutter("Save", 90)
  for _ in 0..5 { screen.stutter("Update/AI", 30) }
  text = screen.press("")
  expect text.contains("6 stutters")
  (_, below) = text.cut_text("Update > AI 5 40.0 ms 150.0 ms every 130.0 ms")
  expect below is some(rest) and rest.contains("Save 1 100.0 ms 90.0 ms -")
}

test "the top line's counts have thousands commas, and a cause's count has none" {
  var screen = Screen.with_empty_log()
  for _ in 0..1200 {
    screen.log.stutter(only_render, ("Paths", 20), frames_before: 9)
  }

  text = screen.press("")
  expect text.contains("12,000 frames 1,200 stutters")
  expect text.contains("A Paths 1200 36.0 ms 24.0 s every 180.0 ms")
}
