import ./samples { on_time }
import ./screen { Screen, graph_in }

fn picture(bars: [Bar], usual: Micros?, measure: Measure = :frame_time) -> List<Text> {
  var canvas = tui.Frame.new((20, 5))
  draw(edit canvas, bars, measure, usual, none)
  canvas.text().lines().map(line => "{line.trim_end()}")
}

const ordinary = Bar { longest: 15_000 }

test "stutters and broken frames are marked below their bars" {
  expect picture(
    [ordinary, Bar { longest: 40_000, cause: 1 }, Bar { has_broken: true }, ordinary],
    15_000,
  ) == [" 40.0 ms┤ █", "        │ █", " 20.0 ms┤▄█ ▄", "        │██ █", "          B×"]
}

test "a huge stutter is cut off, so that the other frames still show" {
  expect picture([ordinary, Bar { longest: Micros.largest(), cause: 99 }], 10_000)
    == [" 64.0 ms┤ ▲", "        │ █", " 32.0 ms┤ █", "        │██", "          *"]
}

test "busy bars keep the scale and the marks, and are cut off only by their own height" {
  bars = [
    Bar { longest: 10_000, busiest: 8000 },
    Bar { longest: 900_000, busiest: 32_000, cause: 0 },
    Bar { has_broken: true },
    Bar { longest: 900_000, busiest: 800_000, cause: 1 },
  ]
  expect picture(bars, 10_000, :busy_time)
    == [" 64.0 ms┤   ▲", "        │   █", " 32.0 ms┤ █ █", "        │▄█ █", "          A×B"]
}

test "causes are lettered from A to z, and then starred" {
  expect [0, 25, 26, 51, 52].map(id => letter(id)) == ["A", "Z", "a", "z", "*"]
}

test "any bars can be drawn at any size" (bars: List<Bar>, usual: Micros?, columns: u8, rows: u8) {
  var canvas = tui.Frame.new((Int(columns), Int(rows)))
  draw(edit canvas, bars, each(Measure.all), usual, 0)
}

test "the graph marks stutters with their cause's letter, and zooms" {
  var screen = Screen.new()
  for culprit in ["Save", "Load", "Save"] { screen.stutter(culprit, 20) }
  expect screen.press("").contains("Now in camp, usually 10.0 ms · 16 frames per bar")
  text = screen.press("++++++")
  expect text.contains("1 frame per bar") and text.contains("│ A B A │") and text.contains("B Load")
  expect screen.press("-".repeat(20)).contains("1,024 frames per bar")
}

test "= zooms in as + does, and the graph's keys do nothing while it's hidden" {
  var screen = Screen.with_two_causes(["Save"])
  expect screen.press(each("=", "+")).contains(" 8 frames per bar ─")
  before = graph_in(screen.render().text())
  expect screen.press("\r+w\r").contains(" 8 frames per bar ─")
  expect graph_in(screen.render().text()) == before
}

test "with waits named, the graph's title gives the usual busy time" {
  var named = Screen.with_vsync(["Vsync"]), unnamed = Screen.with_vsync([])
  expect named.press("").contains("Now in camp, usually 16.0 ms (13.0 busy) · 16 frames per bar ─")
  expect unnamed.press("").contains("Now in camp, usually 16.0 ms · 16 frames per bar ─")
}

test "w switches the bars to busy time and back, and leaves the rest of the screen" {
  var screen = Screen.with_vsync(["Vsync"])
  before = screen.render().text()
  _ = screen.press("w")
  after = screen.render().text()
  expect graph_in(before) == [
    " 32.0 ms┤   █   █   █  █   █   █   █  █   █   █",
    "        │   █   █   █  █   █   █   █  █   █   █",
    " 16.0 ms┤██████████████████████████████████████",
    "        │██████████████████████████████████████",
    "            A   A   A  A   A   A   A  A   A   A",
  ]
  expect graph_in(after) == [
    " 32.0 ms┤",
    "        │   ▂   ▂   ▂  ▂   ▂   ▂   ▂  ▂   ▂   ▂",
    " 16.0 ms┤▅▅▅█▅▅▅█▅▅▅█▅▅█▅▅▅█▅▅▅█▅▅▅█▅▅█▅▅▅█▅▅▅█",
    "        │██████████████████████████████████████",
    "            A   A   A  A   A   A   A  A   A   A",
  ]
  expect after.contains("Now in camp, usually 16.0 ms (13.0 busy) · 16 frames per bar · busy ─")
  expect after.lines()[7..] == before.lines()[7..]
  _ = screen.press("w")
  expect screen.render().text() == before
}

test "the title says busy before an area is learned, too" {
  var screen = Screen.with_empty_log(waits: ["Vsync"])
  expect screen.press("w").contains("No frames yet · 16 frames per bar · busy ─")
  screen.log.draw(29, on_time)
  expect screen.press("").contains("Learning what's usual in camp · 16 frames per bar · busy ─")
}

test "with no waits named, w only says to name one, until the next key" {
  var screen = Screen.with_vsync([])
  before = screen.render().text()
  expect screen.press("w").contains("--wait")
  expect screen.render().text().lines()[..23] == before.lines()[..23]
  _ = screen.press("x")
  expect screen.render().text() == before
}
