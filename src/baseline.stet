// What is usual in one area of the game, going by its latest whole frames. Usual always means the
// median, which a few stutters hardly move.
import ./event { Micros }
import ./frame { Frame, root }
import ./median { median }

// About two seconds of play: long enough to be steady, and short enough to follow a growing camp.
pub const window = 120

pub type Percent = Int where it >= 1

pub const default_percent = 50
pub const default_extra = 4ms

// How much longer than usual a frame has to take to be a stutter. It has to pass both marks.
pub data Threshold { percent: Percent = default_percent, extra: Duration = default_extra }

pub spec fn Threshold.is_passed(self, duration: Int, usual: Int) -> Bool {
  duration > usual
    and duration >= usual + @extra.micros()
    and duration * 100 >= usual * (100 + @percent)
}

pub fn Threshold.is_stutter(self, duration: Micros, usual: Micros) -> Bool {
  claim result == @is_passed(duration, usual)
  claim if result { duration > usual }

  excess = duration - usual
  excess > 0 and excess >= @extra.micros() and i128(excess) * 100 >= i128(usual) * @percent
}

// A frame never passes for ordinary while a quicker one is called a stutter.
pub proof fn slower_is_never_excused(
  threshold: Threshold,
  slow: Micros,
  slower: Micros,
  usual: Micros,
) {
  require slow <= slower

  claim if threshold.is_stutter(slow, usual) { threshold.is_stutter(slower, usual) }
}

// At up to 240 frames a second, the defaults catch a dropped frame, and let 2 ms of jitter pass.
pub proof fn defaults_catch_a_dropped_frame(duration: Micros, usual: Micros) {
  require usual * 240 >= 1_000_000

  claim if duration >= 2 * usual { Threshold {}.is_stutter(duration, usual) }
  claim if duration <= usual + 2000 { not Threshold {}.is_stutter(duration, usual) }
}

// What one frame would have cost if it were ordinary.
pub data Usual {
  duration: Micros,
  own: List<Micros>,  // For each piece of the frame's work.
  frame_count: Size,  // How many ordinary frames those come from.
}

pub type Baseline { pub readonly area: Text, pub readonly frames: Deque<Frame> = Deque() }
  claim every each in @frames { each.heading.area == @area }

pub fn Baseline.new(area: Str) -> Baseline { Baseline { area } }

// Stutters are added too, so that a lasting slowdown becomes usual and doesn't bury every other
// cause. Until it does, `usual_for` leaves them out.
pub fn Baseline.add(edit self, take latest: Frame) {
  proved require latest.heading.area == @area

  if @frames.size == window { @frames.pop_front() }
  @frames.push_back(latest)
}

pub fn Baseline.usual_duration(self) -> Micros {
  require not @frames.is_empty()

  median(@frames.map(each => each.duration))
}

pub fn Baseline.usual_for(self, subject: Frame, threshold: Threshold) -> Usual {
  require not @frames.is_empty()
  proved require subject.heading.area == @area

  // The median frame is no stutter, so at least one frame is ordinary.
  duration = @usual_duration()
  var samples = List<List<Micros>>()
  for each in @frames {
    if not threshold.is_stutter(each.duration, duration) { samples.push(own_times(subject, each)) }
  }

  own = List.filled_by(subject.work.size, at => median(samples.map(sample => sample[at])))
  Usual { duration, own, frame_count: samples.size }
}

// Returns the own time, in `other`, of each piece of work in `subject`. Work is matched by its
// whole path, and costs nothing in a frame where it didn't run.
fn own_times(subject: Frame, other: Frame) -> List<Micros> {
  var matches = List<Size?>()
  for work in subject.work {
    matches.push(match work.parent {
      none => root
      some(parent) if matches[parent] is some(at) => other.work[at].children.get(work.name)
      else => none
    })
  }

  matches.map(found => if found is some(at) { other.work[at].own } else { 0 })
}
