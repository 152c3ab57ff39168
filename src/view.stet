// What the screen shows, and what each key does.
import extra/term_ui as ui
import extra/tui { Style }
import ./app { App, Choice, Notice }
import ./cause { CauseId }
import ./dialogs
import ./event { Micros }
import ./fit
import ./graph
import ./report
import ./sight { Sight }
import ./stutter { Stutter }
import ./tree
import ./wording

const bold = Style { bold: true }
const muted = Style { dim: true }
const warning = Style { color: :yellow }
const alarm = Style { color: :red, bold: true }

const header_gap = 2
const max_cause_rows = 8

// The columns of a panel's top border that its title can't use.
const title_margins = 4

table CauseColumn | title: Str {
  letter          | ""
  path            | "Cause"
  count           | "Count"
  worst           | "Worst"
  lost            | "Lost"
  beat            | "Beat"
}

const cause_columns = CauseColumn.all.map(column => match column {
  :letter => ui.TableColumn { title: column.title, width: :fixed(1) }
  :path => ui.TableColumn { title: column.title }
  else => ui.TableColumn { title: column.title, width: :fit, align: :right }
})

const tree_columns = tree.Column.all.map(column => match column {
  :work => ui.TableColumn { title: column.title }
  else => ui.TableColumn { title: column.title, width: :fit, align: :right }
})

// This runs again after every key or timer, so it changes the state only inside a handler.
pub fn show(edit state: App) {
  header(state)
  if not state.is_tree_enlarged { graph_panel(edit state) }
  stutter_browser(edit state)
  dialogs.show(edit state)
  if ui.is_pressed(:char('q'), help: "quit") { ui.quit() }
  footer(edit state)
}

// A notice takes the place of the help until the next key.
fn footer(edit state: App) {
  ui.intercept_keys(_ => {
    state.notice = none
    false
  })

  match state.notice {
    none => ui.key_help()
    some(:saved(path)) => ui.text("Saved {path}", style: Style { color: :green })
    some(:not_saved(reason)) => ui.text("Not saved: {reason}", style: alarm)
    some(:no_waits) => ui.text("To see busy time, name a wait by --wait NAME.", style: warning)
  }
}

type HeaderItem = (Text, Style)

// Items that don't fit on the top line go below it, so that no count is cut short.
fn header(state: App) {
  items = header_items(state)
  ui.with_size(height: :fit, (columns, _) => {
    on_top = fitting_count(items, columns)
    header_row(state.log_name, items[..on_top])
    if on_top < items.size { header_row("", items[on_top..]) }
  })

  if state.status is :failing(reason) { ui.text("Can't read the log: {reason}", style: alarm) }

  names = state.monitor.wait_check.suspect_names()
  if not names.is_empty() {
    ui.with_size(height: :fixed(1), (columns, _) => {
      ui.label(name_warning(names, columns), style: warning)
    })
  }
}

// The names that don't fit are counted, apart from the first, which is cut short.
fn name_warning(names: [Text], columns: Size) -> Text {
  intro = "No work named \""
  var listed = "{intro}{names[0]}\""
  var line = fit.between(intro, names[0], "\"{and_more(names.size - 1)}", columns)
  for at in 1..names.size {
    listed.add(", \"{names[at]}\"")
    if tui.display_width(listed) > columns { break }

    longer = listed + and_more(names.size - at - 1)
    if tui.display_width(longer) <= columns { line = longer }
  }

  line
}

fn and_more(count: Int) -> Text {
  if count == 0 { "" } else { " and {count.with_commas()} more" }
}

fn header_items(state: App) -> List<HeaderItem> {
  watcher = state.monitor
  var items: List<HeaderItem> = [
    (watcher.timeline.frame_count.with_noun("frame", "frames"), Style {}),
    (watcher.stutter_count().with_noun("stutter", "stutters"), Style {}),
  ]

  (broken, unjudged, stray) =
    (watcher.broken_count, watcher.areas.unjudged_count, watcher.stray_lines())
  if broken > 0 { items.push(("{broken.with_commas()} broken", warning)) }
  if unjudged > 0 { items.push(("{unjudged.with_commas()} unjudged", warning)) }
  if stray > 0 {
    items.push((stray.with_noun("stray line", "stray lines"), warning))
  }

  items.push(match state.status {
    :following => ("following", Style { color: :green })
    :catching_up => ("catching up", warning)
    :waiting => ("waiting for the log", warning)
    :failing(_) => ("retrying", alarm)
  })

  items
}

fn header_row(title: Str, items: [HeaderItem]) {
  ui.row(gap: header_gap, padding: (1, 0), () => {
    ui.label(title, style: bold, width: :fill)
    for (text, style) in items { ui.label(text, style: style) }
  })
}

// How many of the items fit in a `header_row`, beside its padding and one column of its title.
fn fitting_count(items: [HeaderItem], columns: Size) -> Size {
  var width = 3
  for at, (text, _) in items {
    width += header_gap + tui.display_width(text)
    if width > columns { return at }
  }

  items.size
}

fn graph_panel(edit state: App) {
  usual = state.monitor.usual_duration()
  selected = state.shown()?.cause
  ui.with_size(height: :percent(30), (columns, _) => {
    title = graph_title(state, usual, columns - title_margins)
    ui.panel(title, height: :fill, () => ui.canvas((edit canvas) => {
      count = max(canvas.columns - graph.axis_width, 0)
      bars = state.monitor.timeline.bars(count, state.frames_per_bar, selected)
      graph.draw(edit canvas, bars, state.measure, usual, selected)
    }))
  })

  if ui.is_pressed(:char('+')) or ui.is_pressed(:char('=')) { state.zoom_in() }
  if ui.is_pressed(:char('-'), help: "zoom out") { state.zoom_out() }
  if ui.is_pressed(:char('w')) { state.switch_measure() }
}

fn graph_title(state: App, usual: Micros?, columns: Int) -> Text {
  watcher = state.monitor
  var settings = " · {state.frames_per_bar.with_noun("frame", "frames")} per bar"
  if state.measure is :busy_time { settings.add(" · busy") }

  area = watcher.area else return "No frames yet{settings}"
  (intro, times) = match usual {
    none => ("Learning what's usual in ", "")
    some(time) => ("Now in ", ", usually {wording.ms(time)} ms")
  }

  if watcher.waits.is_empty() { return intro + area + times + settings }

  busy = if watcher.usual_busy() is some(time) { " ({wording.ms(time)} busy)" } else { "" }
  fit.between(intro, area, times + busy + settings, columns)
}

fn stutter_browser(edit state: App) {
  shown = state.shown() else return empty_cause_list(state.monitor.areas.unjudged_count)
  ui.with_size((_, rows) => {
    if not state.is_tree_enlarged {
      cause_list(edit state, shown, (rows / 4).clamp(1, max_cause_rows))
    }

    example_panel(edit state, shown)
  })

  if ui.is_pressed(:left) { state.step_example(-1) }
  if ui.is_pressed(:right, help: "next example") { state.step_example(1) }
  if ui.is_pressed(:char('l')) { state.choose_latest() }
  if ui.is_pressed(:enter, help: "tree") { state.toggle_tree() }
  if ui.is_pressed(:escape) { state.go_back() }
  if ui.is_pressed(:char('s'), help: "save") { state.notice = save(edit state, shown) }
}

fn empty_cause_list(unjudged_count: Size) {
  ui.panel("Causes", height: :fill, () => {
    if unjudged_count == 0 { return ui.label("No stutters yet.", style: muted) }

    frames_are = unjudged_count.with_noun("frame is", "frames are")
    ui.text("No stutters yet, but {frames_are} unjudged. Press b to see where.", style: warning)
  })
}

fn save(edit state: App, shown: Choice) -> Notice {
  match Sight.doubt(shown.example.number(), is_chosen: state.has_choice()) {
    none => {}
    some(:terminal_stalled) => {
      return :not_saved("the terminal had stalled before it showed this stutter.")
    }
    some(:just_appeared) => {
      state.choose_shown()
      return :not_saved("this stutter had only just appeared. Press s again to save it.")
    }
  }

  contents = report.text(state.log_name, state.monitor.causes[shown.cause], shown.example)
  path = report.save(state.report_folder, shown.example.number(), contents) catch e {
    return :not_saved("{e}")
  }

  :saved(path.display())
}

fn cause_list(edit state: App, shown: Choice, max_rows: Size) {
  ranking = state.ranking()
  selected = ranking.find(shown.cause) else panic("every cause is ranked")
  ui.panel(ranking.size.with_noun("cause", "causes"), height: :fit, () => {
    ui.autofocus("causes")
    chosen = ui.table_list(
      "causes",
      cause_columns,
      ranking.size,
      selected,
      height: :fixed(min(ranking.size, max_rows) + 1),
      (row, column) => cause_cell(state, ranking[row], CauseColumn.all[column]),
    )
    if chosen != selected { state.choose_cause(ranking[chosen]) }
  })
}

fn cause_cell(state: App, id: CauseId, column: CauseColumn) {
  shown = state.monitor.causes[id]
  worst = shown.worst.examples[0]
  match column {
    :letter => ui.label(graph.letter(id), style: graph.style(id))
    :path => path_cell(shown.path, wording.wait_mark(worst, worst.blamed))
    :count => number_cell("{shown.count}", 5)
    :worst => number_cell(wording.span(worst.frame.duration * 1us), 9)
    :lost => number_cell(wording.span(shown.lost), 9)
    :beat => number_cell(wording.beat(shown) else "-", 14)
  }
}

fn path_cell(names: [Text], mark: Str) {
  ui.with_size(height: :fixed(1), (columns, _) => {
    path = fit.path(names, max(columns - tui.display_width(mark), 0))
    ui.label(fit.between("", path, mark, columns))
  })
}

// The padding keeps a column still until its numbers need more room.
fn number_cell(number: Str, min_width: Size, style: Style = Style {}) {
  ui.label(number.pad_start(min_width), style: style, align: :right)
}

fn example_panel(edit state: App, shown: Choice) {
  count = state.example_count(shown)
  place = if state.rank_of(shown) is some(rank) { "{rank + 1}/{count}" } else { "Outranked" }
  ui.panel("{place} · {wording.summary(shown.example)}", () => {
    if wording.busy_and_waited(shown.example) is some(times) { ui.text(times) }
    if wording.remark(shown.example) is some(remark) { ui.text(remark, style: warning) }
    work_tree(edit state, shown)
  })
}

fn work_tree(edit state: App, shown: Choice) {
  found = shown.example
  rows = tree.rows(found)
  blamed_row = rows.find_where(row => row.position == found.blamed) else panic("all work has a row")
  selected = shown.tree_row else blamed_row
  chosen = ui.table_list(
    "tree",
    tree_columns,
    rows.size,
    selected,
    (row, column) => tree_cell(found, rows[row], tree.Column.all[column]),
  )
  if chosen != selected { state.choose_tree_row(chosen) }
}

fn tree_cell(found: Stutter, row: tree.Row, column: tree.Column) {
  style = if row.position == found.blamed { alarm } else { Style {} }
  match column {
    :work => work_cell(tree.indented_name(found, row), tree.marks(found, row), style)
    else => number_cell(tree.cell(found, row, column), 7, style)
  }
}

fn work_cell(name: Str, marks: Str, style: Style) {
  if marks.is_empty() { return ui.label(name, style: style) }

  ui.with_size(height: :fixed(1), (columns, _) => {
    ui.label(fit.between("", name, marks, columns, :right_edge), style: style, width: :fit)
  })
}
