// What the terminal has really shown. While it takes no output, the view goes on running and the
// log is still read, but keys wait. So they may be meant for an older screen than the view's.
import screen_io { ScreenIo }

// A key that comes this soon after the screen changes may be meant for what was there before.
pub const time_to_react = 500ms

// A draw that takes this long leaves time to type at a frozen screen.
const shortest_stall = 100ms

// The frame number of the stutter that a screen shows, if it shows one.
type Picture = Size?

type Draw { picture: Picture, began: MonotonicTime }
type Stall { frozen_on: Picture, ended: MonotonicTime }

type Output {
  next: Picture = none,
  drawing: Draw? = none,
  on_screen: Picture = none,
  time_drawing: Duration = 0s,
  stalls: List<Stall> = [],  // Just those whose keys may be yet to come.
}

pub shared port Display = Output {
  time,
  was_frozen_without,
  set_next,
  begin_draw,
  end_draw,
  forget_old_stalls,
}

default Display = Output {}

// A clock that stands still while output waits for the terminal.
fn Output.time(self) -> MonotonicTime { (@drawing?.began else Clock.monotonic()) - @time_drawing }

// Whether the latest key may have been meant for a frozen screen that didn't show this stutter.
fn Output.was_frozen_without(self, frame_number: Size) -> Bool {
  @stalls.any(stall => stall.frozen_on != frame_number)
}

// Call this in each pass of the view that shows a stutter.
fn Output.set_next(edit self, frame_number: Size) { @next = frame_number }

fn Output.begin_draw(edit self) { @drawing = Draw { picture: @next, began: Clock.monotonic() } }

fn Output.end_draw(edit self, is_taken: Bool) {
  draw = @drawing.take() else panic("only one draw is under way at a time")
  ended = Clock.monotonic()
  @time_drawing += ended - draw.began
  if ended - draw.began >= shortest_stall { @stalls.push(Stall { frozen_on: @on_screen, ended }) }
  if is_taken { @on_screen = draw.picture }
}

// Call this only when no key is waiting.
fn Output.forget_old_stalls(edit self) {
  now = Clock.monotonic()
  @stalls.retain(stall => now - stall.ended < time_to_react)
}

// Wraps the terminal, to keep `Display` up to date.
pub data Watched {}

pub Watched is ScreenIo {
  forward size, palette, is_full_screen, hold, release, write, wait_for_resize, suspend

  fn draw(self, text: Str) -> ScreenIo.draw {
    Display.begin_draw()
    outcome = ScreenIo.draw(text)
    Display.end_draw(is_taken: outcome is :done)
    outcome
  }

  fn read(self, max_bytes: Size) -> ScreenIo.read {
    outcome = ScreenIo.read(max_bytes)
    if outcome is not :bytes(_) { Display.forget_old_stalls() }
    outcome
  }
}
