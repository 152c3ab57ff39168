// The view, running with no terminal, for the tests of each topic.
import extra/term_ui as ui
import extra/tui
import ./app { App }
import ./monitor { Monitor }
import ./samples { Cost, Playtest, missed_refresh, on_time }
import ./view
import ./waits { Waits }

pub const up = "\x1b[A"
pub const down = "\x1b[B"
pub const right = "\x1b[C"
pub const left = "\x1b[D"
pub const end = "\x1b[F"
pub const escape = "\x1b"

pub data Screen { state: App, session: ui.Session, log: Playtest = Playtest {} }

pub fn Screen.with_empty_log(columns: Int = 80, rows: Int = 24, waits: [Text] = []) -> Screen {
  Screen {
    state: App.new("game.log", "bugs", Monitor.new(waits: Waits.new(waits))),
    session: ui.Session.new((columns, rows)),
  }
}

const ordinary: [Cost] = [("Update/AI", 2), ("Render", 8)]

// The log begins with 40 ordinary frames.
pub fn Screen.new(columns: Int = 80, rows: Int = 24, waits: [Text] = []) -> Screen {
  var screen = Screen.with_empty_log(columns, rows, waits)
  screen.log.draw(40, ordinary)
  screen
}

pub fn Screen.with_two_causes(waits: [Text] = []) -> Screen {
  var screen = Screen.with_empty_log(waits: waits)
  screen.log = Playtest.with_two_causes()
  screen
}

// There are 600 frames, of which every 60th has the `slow` costs.
pub fn Screen.with_vsync(waits: [Text], slow: [Cost] = missed_refresh) -> Screen {
  var screen = Screen.with_empty_log(waits: waits)
  for _ in 0..10 {
    screen.log.draw(59, on_time)
    screen.log.draw(1, slow)
  }

  screen
}

// Adds one frame in which `culprit` takes an extra `ms`, and nine ordinary ones.
pub fn Screen.stutter(edit self, culprit: Str, ms: Int) {
  @log.stutter(ordinary, (culprit, ms), frames_after: 9)
}

// Reads the log first. `Sight` is told nothing, so whatever is shown counts as seen.
pub fn Screen.render(edit self) -> tui.Frame {
  edit state = @state
  state.read_log((edit watcher) => {
    @log.send_to(edit watcher)
    :following
  })

  @session.render((edit provider) => with ui.View = edit provider { view.show(edit state) })
}

// Returns the words on the screen after these keys are typed, with one space between each.
pub fn Screen.press(edit self, keys: Str) -> Text {
  _ = @render()
  @session.send_keys(keys, uses_alt: false)
  @render().text().words().list().join(" ")
}

// Returns the rows of the graph, from the text of a screen that has 24.
pub fn graph_in(screen: Str) -> List<Text> {
  screen.lines()[2..7].map(line => "{line.trim_prefix("│").trim_suffix("│").trim_end()}")
}
