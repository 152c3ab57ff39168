// Turns the lines of a log into frames, each of which is whole or broken.
import ./event { Event, Line, Micros }
import ./frame { Flaw, Frame, Heading, OpenFrame }

// A broken frame has no times, so nothing can be learned from it by mistake. It has no area if its
// first line is missing.
pub data Broken { number: Size, area: Text?, line_number: Size, flaw: Flaw }

pub type Outcome = whole(Frame) | broken(Broken)

type State =
  | between_frames
  | in_frame(OpenFrame)
  | in_broken_frame  // It's been reported, and the rest of its lines are passed over.

pub type Assembler {
  pub readonly frames_begun: Size = 0,
  // Lines that belong to no frame.
  pub readonly stray_lines: Size = 0,
  line_number: Size = 0,
  state: State = :between_frames,
}

pub fn Assembler.new() -> Assembler { Assembler {} }

// Returns the frame that this line finishes or breaks, if there is one.
pub fn Assembler.add(edit self, line: Line) -> Outcome? {
  @line_number += 1
  match line {
    :comment => none
    :event(time, :frame(area)) => @begin_frame(time, area)
    :event(time, :drawn) => @finish_frame(time)
    :event(time, :start(name)) => @change_frame((edit open) => open.start(time, name))
    :event(time, :end(name)) => @change_frame((edit open) => open.end(time, name))

    // The line may have been a start or an end, so the frame can't be trusted.
    :unreadable => @change_frame(_ => fail Flaw.unreadable_line)
  }
}

// Gets ready for the first line of a new log. Returns the frame that the old one left unfinished.
pub fn Assembler.restart(edit self) -> Outcome? {
  unfinished = @leave_frame(:frame_never_ended, :between_frames)
  @line_number = 0
  unfinished
}

fn Assembler.begin_frame(edit self, start: Micros, area: Str) -> Outcome? {
  @frames_begun += 1
  heading = Heading { number: @frames_begun, area, start, line_number: @line_number }
  @leave_frame(:frame_never_ended, :in_frame(OpenFrame.new(heading)))
}

fn Assembler.finish_frame(edit self, time: Micros) -> Outcome? {
  match replace(edit @state, :between_frames) {
    :in_frame(open) => {
      heading = open.heading
      :whole(open.finish(time) catch flaw { return @broken(heading, flaw) })
    }
    :in_broken_frame => none
    :between_frames => {
      @frames_begun += 1
      flaw = Flaw.frame_never_started
      :broken(Broken { number: @frames_begun, area: none, line_number: @line_number, flaw })
    }
  }
}

fn Assembler.change_frame(edit self, change: fn(edit OpenFrame) fails Flaw) -> Outcome? {
  match edit @state {
    :in_frame(open) => change(edit open) catch flaw { return @leave_frame(flaw, :in_broken_frame) }
    :in_broken_frame => {}
    :between_frames => @stray_lines += 1
  }

  none
}

// Moves to the next state. If a frame was open, it's returned as broken by this flaw.
fn Assembler.leave_frame(edit self, flaw: Flaw, take next: State) -> Outcome? {
  :in_frame(open) = replace(edit @state, next) else return none
  @broken(open.heading, flaw)
}

fn Assembler.broken(self, heading: Heading, flaw: Flaw) -> Outcome {
  :broken(Broken { number: heading.number, area: heading.area, line_number: @line_number, flaw })
}
