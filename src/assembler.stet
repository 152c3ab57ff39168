// Turns the lines of a log into frames, each of which is whole or broken.
import ./event { Event, Line, Micros }
import ./frame { Flaw, Frame, Heading, OpenFrame, charges_innermost }
import ./game_clock { GameClock }

// A broken frame has no times, so nothing can be learned from it by mistake. It has no area if its
// first line is missing.
pub data Broken { number: Size, area: Text?, line_number: Size, flaw: Flaw }

pub type Outcome = whole(Frame) | broken(Broken)

spec fn Outcome.number(self) -> Int {
  match self {
    :whole(whole) => whole.heading.number
    :broken(broken) => broken.number
  }
}

type State =
  | between_frames
  | in_frame(OpenFrame)
  | in_broken_frame  // It's been reported, and the rest of its lines are passed over.

pub type Assembler {
  pub readonly frames_begun: Size = 0,
  pub readonly stray_lines: Size = 0,  // Lines that belong to no frame.
  pub readonly clock: GameClock = GameClock.new(),
  line_number: Size = 0,
  state: State = :between_frames,
}
  claim if @state is :in_frame(open) { open.heading.number == @frames_begun }
  claim if @state is :in_frame(open) { @clock.leads_to(open.heading) }

pub fn Assembler.new() -> Assembler { Assembler {} }

// The only frame that can still come out whole.
pub spec fn Assembler.open_frame(self) -> OpenFrame? {
  if @state is :in_frame(open) { open } else { none }
}

spec fn Assembler.frames_reported(self) -> Int {
  if @state is :in_frame(_) { @frames_begun - 1 } else { @frames_begun }
}

// Whether this line can come next in a whole frame.
pub spec fn fits(open: OpenFrame, line: Line) -> Bool {
  match line {
    :comment => true
    :event(time, :start(_)) => open.allows(time)
    :event(time, :end(name)) => open.allows(time) and open.running.last()?.name == name
    :event(time, :drawn) => open.allows(time) and open.running.is_empty()
    :event(_, :frame(_)) | :unreadable => false
  }
}

// Whether `after` is the same frame as `before`, once it has taken in this line.
pub spec fn carries_on(before: OpenFrame, line: Line, after: OpenFrame) -> Bool {
  :event(time, happened) = line else return identical(after, before)
  after.heading == before.heading
    and after.now == time
    and not after.is_start_in_doubt
    and charges_innermost(before, time, after.work)
    and if happened is :start(name) {
      after.running.last() is some(latest)
        and latest.name == name
        and after.running == before.running + [latest]
    } else {
      before.running.last() is some(latest) and before.running == after.running + [latest]
    }
}

// Returns the frame that this line finishes or breaks, if there is one.
pub fn Assembler.add(edit self, line: Line) -> Outcome? {
  // A line that doesn't fit breaks its frame, which is then no longer open.
  claim if (old self).open_frame() is some(open) and not fits(open, line) {
    result is some(:broken(broken))
      and broken.number == open.heading.number
      and broken.area == open.heading.area
      and (@open_frame() is none or line is :event(_, :frame(_)))
  }

  // A line that fits breaks nothing, and if it's the last one, the frame comes out whole.
  claim if (old self).open_frame() is some(open) and fits(open, line) {
    if line is :event(time, :drawn) {
      result is some(:whole(whole))
        and whole.heading == open.heading
        and whole.duration == time - open.heading.start
        and charges_innermost(open, time, whole.work)
    } else {
      result is none and @open_frame() is some(after) and carries_on(open, line, after)
    }
  }

  // Nothing mends a broken frame, and one that's drawn without its `frame` line is broken too.
  claim if (old self).open_frame() is none {
    (@open_frame() is none or line is :event(_, :frame(_)))
      and if old @state is :between_frames and line is :event(_, :drawn) {
        result is some(:broken(_))
      } else {
        result is none
      }
  }

  // Damage doesn't spread: `frame` always begins afresh, and `drawn` always ends a frame.
  claim if line is :event(time, :frame(area)) {
    @open_frame() is some(fresh)
      and fresh.heading.area == area
      and fresh.heading.start == time
      and fresh.now == time
      and fresh.running.is_empty()
      and fresh.is_start_in_doubt == (old @line_number == 0)
  } else {
    (@state is :between_frames) == (line is :event(_, :drawn) or old @state is :between_frames)
  }

  // Each frame comes out once, in order.
  claim @frames_reported() == (old self).frames_reported() + if result is none { 0 } else { 1 }
  claim if result is some(outcome) { outcome.number() == @frames_reported() }
  claim @line_number == old @line_number + 1
  claim if result is some(:whole(whole)) { @clock.is_at(whole) } else { @clock == old @clock }

  @line_number += 1
  match line {
    :comment => none
    :event(time, :frame(area)) => @begin_frame(time, area)
    :event(time, :drawn) => @finish_frame(time)
    :event(time, :start(name)) => @change_frame((edit open) => open.start(time, name))
    :event(time, :end(name)) => @change_frame((edit open) => open.end(time, name))

    // The line may have been a start or an end, so the frame can't be trusted.
    :unreadable => @change_frame(_ => fail Flaw.unreadable_line)
  }
}

// Gets ready for the first line of a new log. Returns the frame that the old one left unfinished.
pub fn Assembler.restart(edit self) -> Outcome? {
  // No frame begins in one log and ends in the next.
  claim @state is :between_frames and @frames_begun == old @frames_begun and @line_number == 0
  claim match (old self).open_frame() {
    some(open) => result is some(:broken(broken)) and broken.number == open.heading.number
    none => result is none
  }

  unfinished = @leave_frame(:frame_never_ended, :between_frames)
  @line_number = 0
  unfinished
}

fn Assembler.begin_frame(edit self, start: Micros, area: Str) -> Outcome? {
  unfinished = @leave_frame(:frame_never_ended, :between_frames)
  @frames_begun += 1
  epoch = @clock.epoch_at(start)
  heading = Heading { number: @frames_begun, area, start, line_number: @line_number, epoch }
  @state = :in_frame(OpenFrame.new(heading))
  unfinished
}

fn Assembler.finish_frame(edit self, time: Micros) -> Outcome? {
  match replace(edit @state, :between_frames) {
    :in_frame(open) => {
      heading = open.heading
      whole = open.finish(time) catch flaw { return @broken(heading, flaw) }
      @clock.move_to(whole)
      :whole(whole)
    }
    :in_broken_frame => none
    :between_frames => {
      @frames_begun += 1
      flaw = Flaw.frame_never_started
      :broken(Broken { number: @frames_begun, area: none, line_number: @line_number, flaw })
    }
  }
}

fn Assembler.change_frame(edit self, change: fn(edit OpenFrame) fails Flaw) -> Outcome? {
  match edit @state {
    :in_frame(open) => change(edit open) catch flaw { return @leave_frame(flaw, :in_broken_frame) }
    :in_broken_frame => {}
    :between_frames => @stray_lines += 1
  }

  none
}

// Moves to the next state. If a frame was open, it's returned as broken by this flaw.
fn Assembler.leave_frame(edit self, flaw: Flaw, take next: State) -> Outcome? {
  proved require next is not :in_frame(_)

  :in_frame(open) = replace(edit @state, next) else return none
  @broken(open.heading, flaw)
}

fn Assembler.broken(self, heading: Heading, flaw: Flaw) -> Outcome {
  :broken(Broken { number: heading.number, area: heading.area, line_number: @line_number, flaw })
}
