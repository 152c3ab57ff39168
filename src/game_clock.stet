// The game's clock goes back when the game restarts. Each stretch between those steps is an epoch.
import ./event { Micros }
import ./frame { Frame, Heading }

// When the latest whole frame began. A broken one's times aren't trusted.
pub type GameClock { epoch: Size = 0, start: Micros = 0 }

pub fn GameClock.new() -> GameClock { GameClock {} }

// The epoch of the next frame, which begins at `start`.
pub fn GameClock.epoch_at(self, start: Micros) -> Size {
  if start < @start { @epoch + 1 } else { @epoch }
}

pub fn GameClock.move_to(edit self, whole: Frame) {
  (@epoch, @start) = (whole.heading.epoch, whole.heading.start)
}

pub spec fn GameClock.is_at(self, whole: Frame) -> Bool {
  @epoch == whole.heading.epoch and @start == whole.heading.start
}

pub spec fn GameClock.leads_to(self, next: Heading) -> Bool {
  next.epoch == @epoch + Int(next.start < @start)
}

// Whether the clock is at the last of these whole frames, and a new epoch begins just where one of
// them starts earlier than the one before it.
pub spec fn GameClock.has_counted(self, frames: [Frame]) -> Bool {
  are_epochs_counted(frames) and if frames.last() is some(last) { @is_at(last) }
}

spec fn are_epochs_counted(frames: [Frame]) -> Bool {
  every at in 1..frames.size {
    frames[at].heading.epoch
      == frames[at - 1].heading.epoch + Int(frames[at].heading.start < frames[at - 1].heading.start)
  }
}

// Only a gap within one epoch can keep a beat, and those are just the gaps in which the clock never
// went back, in any area.
pub proof fn an_epoch_never_goes_back(clock: GameClock, frames: [Frame], from: Size, to: Size) {
  require clock.has_counted(frames) and from <= to < frames.size
  decreases to

  claim frames[from].heading.epoch <= frames[to].heading.epoch
  claim (frames[from].heading.epoch == frames[to].heading.epoch)
    == every at in from..to { frames[at].heading.start <= frames[at + 1].heading.start }

  if from < to { an_epoch_never_goes_back(clock, frames, from, to - 1) }
}
