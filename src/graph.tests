fn picture(bars: [Bar], usual: Micros?, measure: Measure = :frame_time) -> List<Text> {
  var canvas = tui.Frame.new((20, 5))
  draw(edit canvas, bars, measure, usual, none)
  canvas.text().lines().map(line => "{line.trim_end()}")
}

const ordinary = Bar { longest: 15_000 }

test "stutters and broken frames are marked below their bars" {
  expect picture(
    [ordinary, Bar { longest: 40_000, cause: 1 }, Bar { has_broken: true }, ordinary],
    15_000,
  ) == [" 40.0 ms┤ █", "        │ █", " 20.0 ms┤▄█ ▄", "        │██ █", "          B×"]
}

test "a huge stutter is cut off, so that the other frames still show" {
  expect picture([ordinary, Bar { longest: Micros.largest(), cause: 99 }], 10_000)
    == [" 64.0 ms┤ ▲", "        │ █", " 32.0 ms┤ █", "        │██", "          *"]
}

test "busy bars keep the scale and the marks, and are cut off only by their own height" {
  bars = [
    Bar { longest: 10_000, busiest: 8000 },
    Bar { longest: 900_000, busiest: 32_000, cause: 0 },
    Bar { has_broken: true },
    Bar { longest: 900_000, busiest: 800_000, cause: 1 },
  ]
  expect picture(bars, 10_000, :busy_time)
    == [" 64.0 ms┤   ▲", "        │   █", " 32.0 ms┤ █ █", "        │▄█ █", "          A×B"]
}

test "causes are lettered from A to z, and then starred" {
  expect [0, 25, 26, 51, 52].map(id => letter(id)) == ["A", "Z", "a", "z", "*"]
}

test "any bars can be drawn at any size" (bars: List<Bar>, usual: Micros?, columns: u8, rows: u8) {
  var canvas = tui.Frame.new((Int(columns), Int(rows)))
  draw(edit canvas, bars, each(Measure.all), usual, 0)
}
