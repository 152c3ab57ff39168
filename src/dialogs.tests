import ./screen { Screen, escape }

test "b lists the broken frames" {
  var screen = Screen.new()
  expect screen.press("b").contains("None so far.")
  for words in ["frame cave", "start Bats", "drawn"] { screen.log.log(words) }
  expect screen.press("").contains("Frame 41 in cave, line 323: Bats started and didn't end")
  text = screen.press(each("b", escape))
  expect text.contains("1 broken") and text.contains("×") and not text.contains("Bats")
}

test "the count of broken frames has a thousands comma" {
  var screen = Screen.with_empty_log()
  screen.log.text.add("0 drawn\n".repeat(1335))
  expect screen.press("").contains("1,335 frames 0 stutters 1,335 broken")
  expect screen.press("b").contains("The latest 100 of 1,335.")
}

test "? lists the keys, and q still quits" {
  var screen = Screen.new()
  expect screen.press("?").contains("Zoom the graph")
  expect screen.press("").contains("w Switch the graph between frame and busy time")
  _ = screen.press("q")
  expect screen.session.has_quit()
}
