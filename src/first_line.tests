// A log that was emptied or rotated may begin in the middle of a time. follower.tests makes such
// cuts, and these tests say what comes of the first line.
import ./samples { Playtest, only_render }
import ./screen { Screen }

test "a pause of a second after the log's first line is listed as a possible cut" {
  (first_line, pause, counts, told) = each(
    ("", 999_999, "1 stutter", "(frame) ◀ 1 1016.0"),
    (
      "",
      1_000_000,
      "0 stutters 1 broken",
      "Frame 1 in camp, line 2: its first line may be cut short",
    ),
    ("# A playtest\n", 1_000_000, "1 stutter", "(frame) ◀ 1 1016.0"),
  )
  var screen = Screen.with_empty_log()
  screen.log = Playtest {
    text: "{first_line}0 frame camp\n{pause} start Render\n",
    now: pause + 16_000,
  }

  for words in ["end Render", "drawn"] { screen.log.log(words) }
  screen.log.draw(199, only_render)
  text = screen.press("") + screen.press("b")
  expect text.contains("200 frames {counts} following") and text.contains(told)
}

test "long work in the log's first frame is a stutter like any other" {
  var screen = Screen.with_empty_log()
  screen.log.draw(1, [("Render", 16), ("Load", 4000)])
  screen.log.draw(199, only_render)
  text = screen.press("")
  expect text.contains("200 frames 1 stutter following") and text.contains("Load ◀ 1 4000.0")
}

test "a frame that may be cut is broken for that reason alone, and isn't unjudged" {
  var screen = Screen.with_empty_log()
  screen.log.log("frame camp")
  screen.log.now += 1_000_000
  if each(false, true) { screen.log.log("end AI") }
  screen.log.log("drawn")
  screen.log.draw(1, only_render)
  expect screen.press("").contains("2 frames 0 stutters 1 broken 1 unjudged")
  text = screen.press("b")
  expect text.contains("its first line may be cut short") and not text.contains("AI ended")
  expect text.contains("camp: 1 frame, the longest is frame 2 at 16.0 ms")
}
