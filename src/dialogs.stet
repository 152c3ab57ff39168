// The boxes that open over the main screen. The log is still followed behind them.
import extra/term_ui as ui
import extra/tui { Style }
import ./app { App }
import ./assembler { Broken }
import ./monitor { Monitor }
import ./wording

const keys = [
  ("↑ ↓", "Choose a cause, or a row of the tree"),
  ("← →", "Step through the cause's worst stutters"),
  ("Tab", "Move between the causes and the tree"),
  ("Enter", "Give the tree the whole screen, or undo that"),
  ("Esc", "Go back to showing the costliest cause"),
  ("s", "Save this stutter for a bug report"),
  ("+ -", "Zoom the graph"),
  ("b", "List the broken frames"),
  ("q", "Quit"),
]

pub fn show(edit state: App) {
  if ui.is_pressed(:char('b'), help: "broken") { state.dialog = :broken_frames }
  if ui.is_pressed(:char('?'), help: "all keys") { state.dialog = :keys }
  match state.dialog {
    none => {}
    some(:keys) => ui.dialog("keys", "Keys", width: :fixed(58), () => {
      key_list()
      closing_keys(edit state, '?')
    })
    some(:broken_frames) => ui.dialog("broken", "Broken frames", :percent(95), :percent(70), () => {
      broken_list(state.monitor)
      closing_keys(edit state, 'b')
    })
  }
}

fn closing_keys(edit state: App, opened_by: Char) {
  if ui.is_pressed(:escape, help: "close") or ui.is_pressed(:char(opened_by)) {
    state.dialog = none
  }

  if ui.is_pressed(:char('q'), help: "quit") { ui.quit() }
}

fn key_list() {
  for (key, meaning) in keys {
    ui.row(() => {
      ui.label(key, style: Style { bold: true }, width: :fixed(7))
      ui.label(meaning)
    })
  }
}

fn broken_list(watcher: Monitor) {
  count = watcher.latest_broken.size
  if count == 0 { return ui.label("None so far.") }

  intro = "The latest {count} of {watcher.broken_count}. All are left out of the baseline."
  ui.label(intro, style: Style { dim: true })
  ui.scroll_list("frames", count, at => ui.text(describe(watcher.latest_broken[at])))
}

fn describe(broken: Broken) -> Text {
  place = if broken.area is some(area) { " in {area}" } else { "" }
  "Frame {broken.number}{place}, line {broken.line_number}: {wording.flaw(broken.flaw)}"
}
