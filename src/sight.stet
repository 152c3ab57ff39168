// Has the user seen this stutter? `s` may save only one that they have, and `doubt` decides that.
// The rest of this module keeps the history that it goes by.
import screen_io { ScreenIo }

// A key that comes this soon after the screen changes may be meant for what was there before.
const time_to_react = 500ms

// A draw that takes this long leaves time to type at a frozen screen.
const shortest_stall = 100ms

// Why the user may not have seen the stutter that the view is showing.
pub type Doubt = terminal_stalled | just_appeared

// A stutter is known here by its frame's number. A screen that shows no stutter has none.
type StutterNumber = Size

type Draw { showing: StutterNumber?, began: MonotonicTime }
type Stall { frozen_on: StutterNumber?, ended: MonotonicTime }

type ScreenHistory {
  costliest: StutterNumber? = none,

  // The `viewing_time` when the costliest stutter changed, until the user has had time to react.
  changed_at: MonotonicTime? = none,

  // A stutter goes from the view, through a draw, to the terminal.
  in_view: StutterNumber? = none,
  drawing: Draw? = none,
  on_terminal: StutterNumber? = none,
  time_drawing: Duration = 0s,
  stalls: List<Stall> = [],  // Just those whose keys may be yet to come.
}

pub shared port Sight = ScreenHistory {
  doubt,
  begin_log_read,
  end_log_read,
  begin_view,
  begin_draw,
  end_draw,
  forget_old_stalls,
}

default Sight = ScreenHistory {}

// Returns why the latest key may not have been meant for the stutter that's `shown`, if there's a
// reason. Neither check can stand in for the other.
fn ScreenHistory.doubt(self, shown: StutterNumber, is_chosen: Bool) -> Doubt? {
  // The user never has to wait for a stutter that they chose, unless the terminal has stalled.
  claim if is_chosen { result is not some(:just_appeared) }

  // While the terminal takes no output, the log is still read, but keys wait. When they arrive, the
  // first can choose a stutter that the frozen screen never had, so even a choice proves nothing.
  if @stalls.any(stall => stall.frozen_on != shown) { return :terminal_stalled }

  // With no stall at all, a worse stutter can take over the screen just as a key goes down. That
  // can't happen once the user has chosen one.
  if not is_chosen and @changed_at is not none { return :just_appeared }

  none
}

// A clock that stands still while output waits for the terminal, so that a stall doesn't use up the
// time to react.
fn ScreenHistory.viewing_time(self) -> MonotonicTime {
  (@drawing?.began else Clock.monotonic()) - @time_drawing
}

// The time to react runs out only here, and not in `doubt`. Keys wait while the log is read, so one
// that was pressed too soon could otherwise pass for a later one.
fn ScreenHistory.begin_log_read(edit self) {
  if @changed_at is some(time) and @viewing_time() - time >= time_to_react { @changed_at = none }
}

fn ScreenHistory.end_log_read(edit self, costliest: StutterNumber?) {
  if costliest != @costliest { (@costliest, @changed_at) = (costliest, @viewing_time()) }
}

// Call this before each pass of the view, any of which may be the one that's drawn.
fn ScreenHistory.begin_view(edit self, shown: StutterNumber?) { @in_view = shown }

fn ScreenHistory.begin_draw(edit self) {
  @drawing = Draw { showing: @in_view, began: Clock.monotonic() }
}

fn ScreenHistory.end_draw(edit self, is_taken: Bool) {
  draw = @drawing.take() else panic("only one draw is under way at a time")
  ended = Clock.monotonic()
  took = ended - draw.began
  @time_drawing += took
  if took >= shortest_stall { @stalls.push(Stall { frozen_on: @on_terminal, ended }) }
  if is_taken { @on_terminal = draw.showing }
}

// Call this only when no key is waiting.
fn ScreenHistory.forget_old_stalls(edit self) {
  now = Clock.monotonic()
  @stalls.retain(stall => now - stall.ended < time_to_react)
}

// Wraps the terminal, to tell `Sight` how long each draw takes, and when no key is waiting.
pub data TimedTerminal {}

pub TimedTerminal is ScreenIo {
  forward size, palette, is_full_screen, hold, release, write, wait_for_resize, suspend

  fn draw(self, text: Str) -> ScreenIo.draw {
    Sight.begin_draw()
    outcome = ScreenIo.draw(text)
    Sight.end_draw(is_taken: outcome is :done)
    outcome
  }

  fn read(self, max_bytes: Size) -> ScreenIo.read {
    outcome = ScreenIo.read(max_bytes)
    if outcome is not :bytes(_) { Sight.forget_old_stalls() }
    outcome
  }
}
