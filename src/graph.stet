// Draws frame times or busy times as bars, with a mark under each stutter and each broken frame.
import extra/tui { Color, Style }
import ./cause { CauseId }
import ./event { Micros }
import ./timeline { Bar, Measure }
import ./wording

// The columns to the left of the first bar.
pub const axis_width = 9

// The graph's top is between these multiples of a usual frame. So a smooth game doesn't fill it,
// and one long load doesn't flatten everything else.
const min_scale = 2
const max_scale = 6

const blocks = [" ", "▁", "▂", "▃", "▄", "▅", "▆", "▇", "█"]
const letters = "ABCDEFGHIJKLMNOPQRSTUVWXYZabcdefghijklmnopqrstuvwxyz"
const cause_colors: [Color; 5] = [:red, :magenta, :cyan, :yellow, :blue]
const muted = Style { dim: true }

// What stands for a cause in the graph and in the list.
pub fn letter(cause: CauseId) -> Str { letters.slice(cause, cause + 1) else "*" }

pub fn style(cause: CauseId) -> Style { Style { color: cause_colors[cause % cause_colors.size] } }

// The scale is that of the frame times for either measure, so that the two pictures compare.
pub fn draw(
  edit canvas: tui.Frame,
  bars: [Bar],
  measure: Measure,
  usual: Micros?,
  selected: CauseId?,
) {
  height = canvas.rows - 1
  if height < 1 { return }

  // Each row stands for an even number of milliseconds, which keeps the labels round.
  top = top_of(bars, usual).round_up(height * 2000)
  for row in 0..height {
    label = if row % 2 == 0 { wording.span(top * 1us * (height - row) / height) + "┤" } else { "│" }
    canvas.put(0, row, label.pad_start(axis_width), muted)
  }

  for at, bar in bars {
    draw_bar(edit canvas, axis_width + at, bar, measure, top)
    if bar.cause is some(cause) {
      mark = Style { ..style(cause), bold: true, underline: cause == selected }
      canvas.put(axis_width + at, height, letter(cause), mark)
    } else if bar.has_broken {
      canvas.put(axis_width + at, height, "×", Style { color: :yellow })
    }
  }
}

fn top_of(bars: [Bar], usual: Micros?) -> Int {
  longest = Int(bars.map(bar => bar.longest).max() else 0)
  top = if usual is some(time) {
    longest.clamp(time * min_scale, time * max_scale)
  } else {
    longest
  }

  max(top, 1)
}

fn draw_bar(edit canvas: tui.Frame, column: Int, bar: Bar, measure: Measure, top: Int) {
  time = bar.time(measure)
  height = canvas.rows - 1
  paint = if bar.cause is some(cause) { style(cause) } else { Style { color: :green } }
  eighths = (F64(time) * F64(height * 8) / F64(top)).ceil().to_int_clamped(0, height * 8)
  for level in 0..height {
    canvas.put(column, height - 1 - level, blocks[(eighths - level * 8).clamp(0, 8)], paint)
  }

  if time > top { canvas.put(column, 0, "▲", paint) }
}
