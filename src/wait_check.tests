// The warning of waits whose names may be mistyped.
import ./samples { missed_refresh, on_time }
import ./screen { Screen }

test "a name is warned of from 30 whole frames, until it has run in one" {
  var screen = Screen.with_empty_log(waits: ["vsync", " Paths ", "vsync"])
  screen.log.draw(29, on_time)
  expect not screen.press("").contains("No work named")
  screen.log.draw(1, on_time)
  expect screen.press("").contains(`No work named "vsync", "Paths" ╭`)
  screen.log.draw(29, on_time)
  screen.log.draw(1, missed_refresh)
  expect screen.press("").contains(`No work named "vsync" ╭`)

  for words in ["frame camp", "start vsync", "end vsync", "end AI", "drawn"] {
    screen.log.log(words)
  }

  expect screen.press("").contains(`No work named "vsync" ╭`)
  screen.log.draw(1, [("Render/vsync", 0)])
  screen.log.draw(each(0, 200), on_time)
  expect not screen.press("").contains("No work named")
}

test "the warning counts whole frames in any area, and the frame itself has no name" {
  var screen = Screen.with_empty_log(waits: ["(frame)"])
  screen.log.draw(29, on_time)
  screen.log.log("drawn")
  expect not screen.press("").contains("No work named")
  screen.log.draw(1, on_time, "cave")
  expect screen.press("").contains(`No work named "(frame)" ╭`)
}
