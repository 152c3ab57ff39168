// What the screen shows, and what each key does.
import extra/term_ui as ui
import extra/tui { Style }
import ./app { App }
import ./cause { Cause }
import ./wording

const bold = Style { bold: true }
const warning = Style { color: :yellow }
const alarm = Style { color: :red, bold: true }

const cause_columns = [
  ui.TableColumn { title: "Cause" },
  ui.TableColumn { title: "Count", width: :fit, align: :right },
  ui.TableColumn { title: "Worst", width: :fixed(9), align: :right },
  ui.TableColumn { title: "Lost", width: :fixed(9), align: :right },
  ui.TableColumn { title: "Beat", width: :fixed(14), align: :right },
]

// This runs again after every key or timer, so it changes the state only inside a handler.
pub fn show(edit state: App) {
  header(state)
  ui.panel("Causes", () => cause_list(state))
  if ui.is_pressed(:char('q'), help: "quit") { ui.quit() }
  ui.key_help()
}

fn header(state: App) {
  ui.row(gap: 2, padding: (1, 0), () => {
    ui.label(state.log_name, style: bold, width: :fill)
    ui.label(state.monitor.stutter_count().with_noun("stutter", "stutters"))
    broken = state.monitor.broken_count
    if broken > 0 { ui.label("{broken} broken", style: warning) }
    stray = state.monitor.stray_lines()
    if stray > 0 {
      ui.label(stray.with_noun("stray line", "stray lines"), style: warning)
    }

    match state.status {
      :following => ui.label("following", style: Style { color: :green })
      :catching_up => ui.label("catching up", style: warning)
      :waiting => ui.label("waiting for the log", style: warning)
      :failing(_) => ui.label("retrying", style: alarm)
    }
  })

  if state.status is :failing(reason) { ui.text("Can't read the log: {reason}", style: alarm) }
}

fn cause_list(state: App) {
  ranking = state.ranking()
  _ = ui.table_list("causes", cause_columns, ranking.size, 0, (row, column) => {
    cause_cell(state.monitor.causes[ranking[row]], column)
  })
}

fn cause_cell(shown: Cause, column: Size) {
  match column {
    0 => ui.with_size(height: :fixed(1), (columns, _) => ui.label(fit_path(shown.path, columns)))
    1 => ui.label("{shown.count}", align: :right)
    2 => ui.label(wording.span(shown.worst.examples[0].frame.duration * 1us), align: :right)
    3 => ui.label(wording.span(shown.lost), align: :right)
    else => ui.label(wording.beat(shown) else "-", align: :right)
  }
}

// A path that's too long loses its outer names, since the innermost is the one that's blamed.
fn fit_path(names: [Text], columns: Size) -> Text {
  whole = wording.path(names)
  if names.size <= 1 or tui.display_width(whole) <= columns { return whole }

  var kept = 1
  while tui.display_width("… > {wording.path(names.last_items(kept + 1))}") <= columns { kept += 1 }
  "… > {wording.path(names.last_items(kept))}"
}
