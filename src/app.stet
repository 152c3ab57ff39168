// What the user is looking at. This module knows nothing about widgets or about files.
import ./cause { CauseId }
import ./monitor { Monitor }
import ./stutter { Stutter }
import ./timeline { Measure }

const max_frames_per_bar = 1024

// How reading the log is going.
pub type Status = catching_up | following | waiting | failing(reason: Text)

pub data Choice {
  cause: CauseId,
  example: Stutter,
  tree_row: Size? = none,  // Without one, the cursor is on the work that's blamed.

  // A stutter that the user jumped to, if it isn't among the cause's ten worst. It comes after
  // them.
  eleventh: Stutter? = none,
}

// The answer to the latest key.
pub type Notice = saved(path: Text) | not_saved(reason: Text) | no_waits

pub type Dialog = keys | broken_frames

pub type App {
  pub readonly log_name: Text,
  pub readonly report_folder: Path,
  pub readonly monitor: Monitor,
  pub readonly status: Status = :catching_up,
  pub dialog: Dialog? = none,
  pub readonly is_tree_enlarged: Bool = false,
  pub notice: Notice? = none,
  pub readonly frames_per_bar: Size = 16,
  pub readonly measure: Measure = :frame_time,

  // It holds a copy of the stutter, so that worse ones can't take it away while it's being read.
  choice: Choice? = none,
}

pub fn App.new(log_name: Str, take report_folder: Path, take monitor: Monitor) -> App {
  App { log_name, report_folder, monitor }
}

// `add_lines` gives the monitor whatever is new in the log.
pub fn App.read_log(edit self, add_lines: fn(edit Monitor) -> Status) {
  @status = add_lines(edit @monitor)
}

pub fn App.zoom_in(edit self) { @frames_per_bar = max(@frames_per_bar / 2, 1) }

pub fn App.zoom_out(edit self) {
  @frames_per_bar = min(@frames_per_bar * 2, max_frames_per_bar)
}

pub fn App.switch_measure(edit self) {
  if @monitor.waits.is_empty() {
    @notice = :no_waits
  } else {
    @measure = if @measure is :frame_time { :busy_time } else { :frame_time }
  }
}

// The cause that has lost players the most time comes first.
pub fn App.ranking(self) -> List<CauseId> {
  ids: List<CauseId> = List.filled_by(@monitor.causes.size, id => id)
  ids.sorted_by(id => -@monitor.causes[id].lost)
}

pub fn App.shown(self) -> Choice? { @choice else @costliest() }

// The worst stutter of whichever cause is ranked first.
fn App.costliest(self) -> Choice? { @example_of(try @costliest_cause(), 0) }

fn App.costliest_cause(self) -> CauseId? { @monitor.causes.find_min_by(cause => -cause.lost) }

// These two give a stutter's frame number without copying the stutter.
pub fn App.shown_number(self) -> Size? {
  claim result == @shown()?.example.number()

  @choice?.example.number() else @costliest_number()
}

pub fn App.costliest_number(self) -> Size? {
  @monitor.causes[try @costliest_cause()].worst.examples[0].number()
}

pub fn App.has_choice(self) -> Bool { @choice is not none }

fn App.example_of(self, cause: CauseId, rank: Int) -> Choice? {
  Choice { cause, example: try @monitor.causes[cause].worst.examples.get(rank) }
}

pub fn App.example_count(self, shown: Choice) -> Int {
  @monitor.causes[shown.cause].worst.examples.size + Int(shown.eleventh is not none)
}

// The position of a stutter among its cause's examples, or none if worse ones have pushed it out.
pub fn App.rank_of(self, shown: Choice) -> Int? {
  examples = @monitor.causes[shown.cause].worst.examples
  if shown.eleventh?.number() == shown.example.number() { return examples.size }

  examples.find_where(kept => kept.number() == shown.example.number())
}

pub fn App.choose_shown(edit self) { @choice = @shown() }

pub fn App.choose_cause(edit self, cause: CauseId) { @choice = @example_of(cause, 0) }

pub fn App.choose_latest(edit self) {
  // Nothing changes but the choice, so neither does any count, lost time or beat.
  claim identical(self, App { ..old self, choice: @choice })
  claim if @monitor.latest_stutter is some(latest) {
    @shown() is some(shown)
      and identical(shown.example, latest.found)
      and shown.cause == latest.cause
      and shown.tree_row is none
      and @rank_of(shown) is not none
      and @has_choice()
  } else {
    identical(@choice, old @choice)
  }

  latest = @monitor.latest_stutter else return
  var chosen = Choice { cause: latest.cause, example: latest.found }
  if @rank_of(chosen) is none { chosen.eleventh = latest.found }
  @choice = chosen
}

pub fn App.choose_tree_row(edit self, row: Size) {
  @choice = @shown().map(shown => Choice { ..shown, tree_row: row })
}

// Enlarging a stutter's tree counts as choosing it.
pub fn App.toggle_tree(edit self) {
  @choose_shown()
  @is_tree_enlarged = not @is_tree_enlarged
}

pub fn App.go_back(edit self) {
  if @is_tree_enlarged { @is_tree_enlarged = false } else { @choice = none }
}

// Moves to a milder example, or to a worse one if `step` is negative. At either end it stays put.
pub fn App.step_example(edit self, step: Int) {
  shown = @shown() else return
  worst = @monitor.causes[shown.cause].worst.examples

  // One that has been pushed out lies between the last of the worst and any eleventh.
  from = @rank_of(shown) else if step < 0 { worst.size } else { worst.size - 1 }
  next: Stutter? = if from + step == worst.size { shown.eleventh } else { worst.get(from + step) }
  @choice = if next is some(example) { Choice { ..shown, example, tree_row: none } } else { shown }
}
