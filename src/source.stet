// Keeps the app up to date with its log.
import extra/term_ui as ui
import ./app { App }
import ./follower { Follower }

const poll_interval = 50ms

// Call this in each pass of the view.
pub fn keep_reading(edit log: Follower, edit state: App) {
  if not ui.every("read", if state.status is :catching_up { 1ms } else { poll_interval }) { return }

  progress = log.poll(edit state.monitor) catch e {
    state.status = if e.reason is :missing { :waiting } else { :failing("{e.reason}") }
    return
  }

  state.status = if progress is :behind { :catching_up } else { :following }
}
