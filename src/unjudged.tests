// Frames in areas that have too few to be judged.
import ./model { Played }
import ./samples { only_render }
import ./screen { Screen }
import ./wording

test "a freeze in an area with too few frames is told of, until it's judged" {
  var screen = Screen.with_empty_log()
  screen.log.draw(100, only_render)
  screen.log.draw(3, [("Render", 2000)], "doorway")
  for words in ["frame doorway", "start Load", "drawn"] { screen.log.log(words) }
  screen.log.draw(100, only_render)
  var text = screen.press("")
  expect text.contains("204 frames 0 stutters 1 broken 3 unjudged following")
  expect text.contains("No stutters yet, but 3 frames are unjudged. Press b to see where.")
  text = screen.press("b")
  expect text.contains("Frame 104 in doorway, line 415: Load started and didn't end")
  expect text.contains("doorway: 3 frames, the longest is frame 101 at 2.0 s")

  screen.log.draw(26, only_render, "doorway")
  expect screen.press("").contains("230 frames 0 stutters 1 broken 29 unjudged following")
  screen.log.draw(1, only_render, "doorway")
  text = screen.press("")
  expect text.contains("231 frames 3 stutters 1 broken following")
  expect text.contains("Frame 104 in doorway")
  expect not text.contains("doorway:") and not text.contains("unjudged")
}

// Some frames in a row. They're drawn from few areas and times, so that those often repeat.
data Visit { area: u8, frames: u8, ms: u8, is_whole: Bool }

// Returns the frames that were drawn.
fn Screen.visit(edit self, visits: [Visit]) -> List<Played> {
  @log.text.add("# With this first, no frame's first line may be cut.\n")
  var played = List<Played>()
  for visit in visits {
    (area, ms) = ("room {visit.area % 24}", 10.pow(1 + Int(visit.ms) % 3))
    for _ in 0..[1, 1, 2, 14, 29][visit.frames % 5] {
      played.push(Played {
        number: played.size + 1,
        area,
        start: @log.now,
        own: Map.of_pairs([("", ms * 1000)]),
        is_whole: visit.is_whole,
      })

      @log.log("frame {area}")
      @log.now += ms * 1000
      if not visit.is_whole { @log.log("end AI") }
      @log.log("drawn")
    }
  }

  played
}

test "the screen accounts for every frame that isn't judged" (visits: [Visit; 30], spare_rows: u8) {
  var screen = Screen.with_empty_log(80, 12 + Int(spare_rows) % 40)
  played = screen.visit(visits)
  unjudged = model.unjudged(played)
  count = unjudged.sum(area => area.count)
  top_line = screen.render().text().lines()[0]
  expect top_line.contains("unjudged") == (count > 0)
  if count > 0 { expect top_line.contains(" {count} unjudged") }

  _ = screen.press("b")
  text = screen.render().text()
  listed = text.lines().filter(line => line.contains("the longest is"))
  for at, line in listed {
    each = unjudged[at]
    longest = "frame {each.longest_number} at {wording.span(each.longest * 1us)}"
    expect line.contains("{each.area}: {each.count} frame") and line.contains(longest)
  }

  left_out = unjudged.size - listed.size
  expect listed.is_empty() == unjudged.is_empty()
  expect text.contains("No room") == (left_out > 0)
  if left_out > 0 { expect text.contains("No room for {left_out} more area") }
  expect text.contains("AI ended without a start") == played.any(each => not each.is_whole)
}
