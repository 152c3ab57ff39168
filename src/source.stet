// Keeps the app up to date with its log.
import extra/term_ui as ui
import ./app { App, Status }
import ./demo { Game }
import ./follower { Follower }
import ./monitor { Monitor }
import ./sight { Sight }

const poll_interval = 50ms

// The demo begins this far into its playtest, so that there's something to see at once.
const demo_head_start = 90s

pub type Source = log(Follower) | demo(Game)

// Call this in each pass of the view.
pub fn Source.keep_reading(edit self, edit state: App) {
  if ui.every("read", if state.status is :catching_up { 1ms } else { poll_interval }) {
    Sight.begin_log_read()
    state.read_log((edit watcher) => match edit self {
      :log(log) => read_log(edit log, edit watcher)
      :demo(game) => play_demo(edit game, edit watcher)
    })

    Sight.end_log_read(state.costliest_number())
  }
}

fn read_log(edit log: Follower, edit watcher: Monitor) -> Status {
  progress = log.poll(edit watcher) catch e {
    return if e.reason is :missing { :waiting } else { :failing("{e.reason}") }
  }

  if progress is :behind { :catching_up } else { :following }
}

fn play_demo(edit game: Game, edit watcher: Monitor) -> Status {
  while game.now < (demo_head_start + ui.elapsed()).micros() {
    for line in game.play_frame().lines() { watcher.add_line(line) }
  }

  :following
}
