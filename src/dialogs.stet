// The boxes that open over the main screen. The log is still followed behind them.
import extra/term_ui as ui
import extra/tui { Style }
import ./app { App }
import ./areas { frames_to_learn }
import ./assembler { Broken }
import ./fit
import ./monitor { Monitor }
import ./unjudged { UnjudgedArea }
import ./wording

const keys = [
  ("↑ ↓", "Choose a cause, or a row of the tree"),
  ("← →", "Step through the cause's worst stutters"),
  ("l", "Jump to the latest stutter"),
  ("Tab", "Move between the causes and the tree"),
  ("Enter", "Give the tree the whole screen, or undo that"),
  ("Esc", "Go back to showing the costliest cause"),
  ("s", "Save this stutter for a bug report"),
  ("+ -", "Zoom the graph"),
  ("w", "Switch the graph between frame and busy time"),
  ("b", "List the broken and unjudged frames"),
  ("q", "Quit"),
]

pub fn show(edit state: App) {
  if ui.is_pressed(:char('b'), help: "broken") { state.dialog = :broken_frames }
  if ui.is_pressed(:char('?'), help: "all keys") { state.dialog = :keys }
  match state.dialog {
    none => {}
    some(:keys) => ui.dialog("keys", "Keys", width: :fixed(58), () => {
      key_list()
      closing_keys(edit state, '?')
    })
    some(:broken_frames) => {
      title = if state.monitor.areas.unjudged_count > 0 { "Broken and unjudged" } else { "Broken" }
      ui.dialog("broken", "{title} frames", :percent(95), :percent(70), () => {
        broken_and_unjudged(state.monitor)
        closing_keys(edit state, 'b')
      })
    }
  }
}

fn closing_keys(edit state: App, opened_by: Char) {
  if ui.is_pressed(:escape, help: "close") or ui.is_pressed(:char(opened_by)) {
    state.dialog = none
  }

  if ui.is_pressed(:char('q'), help: "quit") { ui.quit() }
}

fn key_list() {
  for (key, meaning) in keys {
    ui.row(() => {
      ui.label(key, style: Style { bold: true }, width: :fixed(7))
      ui.label(meaning)
    })
  }
}

// The broken frames can be scrolled, so they give up as much as half of the rows to the areas.
fn broken_and_unjudged(watcher: Monitor) {
  ui.with_size((columns, rows) => {
    broken_list(watcher)
    if watcher.areas.unjudged_count > 0 {
      broken_rows = min(1 + watcher.latest_broken.size, rows / 2)
      unjudged_list(unjudged.list(watcher.areas), columns, rows - broken_rows)
    }
  })
}

fn broken_list(watcher: Monitor) {
  count = watcher.latest_broken.size
  if count == 0 {
    return ui.label(
      if watcher.areas.unjudged_count == 0 { "None so far." } else { "None are broken." }
    )
  }

  total = watcher.broken_count.with_commas()
  intro = "The latest {count} of {total}. All are left out of the baseline."
  ui.label(intro, style: Style { dim: true })
  ui.scroll_list("frames", count, at => ui.text(describe(watcher.latest_broken[at])))
}

fn describe(broken: Broken) -> Text {
  place = if broken.area is some(area) { " in {area}" } else { "" }
  "Frame {broken.number}{place}, line {broken.line_number}: {wording.flaw(broken.flaw)}"
}

fn unjudged_list(areas: [UnjudgedArea], columns: Size, rows: Size) {
  intro = "These areas aren't judged until they have {frames_to_learn} whole frames."
  ui.label(intro, style: Style { dim: true })

  // One row goes to the intro, and another to saying how many are left out, if any are.
  listed = areas.first_items(if areas.size < rows { areas.size } else { max(rows - 2, 0) })
  for area in listed { unjudged_row(area, columns) }

  left_out = areas.size - listed.size
  if left_out > 0 {
    ui.label("No room for {left_out.with_noun("more area", "more areas")}.")
  }
}

fn unjudged_row(area: UnjudgedArea, columns: Size) {
  longest = "frame {area.longest_number} at {wording.span(area.longest * 1us)}"
  numbers = ": {area.frame_count.with_noun("frame", "frames")}, the longest is {longest}"
  ui.label(fit.between("", area.name, numbers, columns, :right_edge))
}
