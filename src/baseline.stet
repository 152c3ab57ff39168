// What is usual in one area of the game, going by its latest whole frames. Usual always means the
// median, which a few stutters hardly move.
import ./event { Micros }
import ./frame { Frame, root }
import ./median { median, middle_of }
import ./waits { Waits }

part proofs/baseline

// About two seconds of play: long enough to be steady, and short enough to follow a growing camp.
pub const window = 120

pub type Percent = Int where it >= 1

pub const default_percent = 40
pub const default_extra = 4ms

// How much longer than usual a frame has to take to be a stutter. It has to pass both marks.
pub data Threshold { percent: Percent = default_percent, extra: Duration = default_extra }

pub spec fn Threshold.is_passed(self, duration: Int, usual: Int) -> Bool {
  duration > usual
    and duration >= usual + @extra.micros()
    and duration * 100 >= usual * (100 + @percent)
}

pub fn Threshold.is_stutter(self, duration: Micros, usual: Micros) -> Bool {
  claim result == @is_passed(duration, usual)
  claim if result { duration > usual }

  excess = duration - usual
  excess > 0 and excess >= @extra.micros() and i128(excess) * 100 >= i128(usual) * @percent
}

// A frame never passes for ordinary while a quicker one is called a stutter.
pub proof fn slower_is_never_excused(
  threshold: Threshold,
  slow: Micros,
  slower: Micros,
  usual: Micros,
) {
  require slow <= slower

  claim if threshold.is_stutter(slow, usual) { threshold.is_stutter(slower, usual) }
}

// At up to 240 frames a second, the defaults catch a dropped frame, and let 2 ms of jitter pass.
pub proof fn defaults_catch_a_dropped_frame(duration: Micros, usual: Micros) {
  require usual * 240 >= 1_000_000

  claim if duration >= 2 * usual { Threshold {}.is_stutter(duration, usual) }
  claim if duration <= usual + 2000 { not Threshold {}.is_stutter(duration, usual) }
}

// In a game that draws at every refresh, or every other, of a display of up to 144 Hz, the defaults
// catch a frame that misses one, even if jitter takes a tenth of a refresh off it.
pub proof fn defaults_catch_a_missed_refresh(duration: Micros, usual: Micros, refresh: Micros) {
  require refresh * 144 >= 1_000_000 and usual <= 2 * refresh + refresh / 10
  require duration >= usual + refresh - refresh / 10

  claim Threshold {}.is_stutter(duration, usual)
}

// What one frame would have cost if it were ordinary.
pub data Usual {
  duration: Micros,
  busy: Micros,
  own: List<Micros>,  // For each piece of the frame's work.
  frame_count: Size,  // How many ordinary frames those come from.
}

pub spec fn recent(seen: [Frame]) -> [Frame] { seen[max(seen.size - 120, 0)..] }

pub spec fn median_duration(frames: [Frame]) -> Micros {
  middle_of(frames.map(each => each.duration))
}

pub spec fn median_busy(frames: [Frame], waits: Waits) -> Micros {
  middle_of(frames.map(each => waits.busy_in(each)))
}

pub spec fn ordinary_frames(frames: [Frame], threshold: Threshold) -> [Frame] {
  frames.filter(each => not threshold.is_passed(each.duration, median_duration(frames)))
}

// Whether these are the median own times, among the ordinary ones of `frames`, of the work that has
// the same paths as that of `subject`. The duration and the busy time are medians of all `frames`.
pub spec fn Usual.is_drawn_from(
  self,
  frames: [Frame],
  subject: Frame,
  threshold: Threshold,
  waits: Waits,
) -> Bool {
  ordinary = ordinary_frames(frames, threshold)
  @duration == median_duration(frames)
    and @busy == median_busy(frames, waits)
    and @frame_count == ordinary.size
    and @frame_count > 0
    and @own.size == subject.work.size
    and every at, cost in @own {
      cost == middle_of(ordinary.map(each => each.own_time_of(subject.path_to(at))))
    }
}

pub type Baseline {
  pub readonly area: Text,
  pub readonly waits: Waits,
  pub readonly frames: Deque<Frame> = Deque(),

  // These are kept because the screen asks for their median each time that it's drawn.
  busy_times: Deque<Micros> = Deque(),
}
  claim @frames.size <= 120
  claim every each in @frames { each.heading.area == @area }
  claim @busy_times.items() == @frames.items().map(each => @waits.busy_in(each))

pub fn Baseline.new(area: Str, take waits: Waits = Waits.new()) -> Baseline {
  Baseline { area, waits }
}

// Stutters are added too, so that a lasting slowdown becomes usual and doesn't bury every other
// cause. Until it does, `compare` leaves them out.
pub fn Baseline.add(edit self, take latest: Frame) {
  proved require latest.heading.area == @area

  claim identical(@frames.items(), recent((old @frames).items() + [old latest]))

  if @frames.size == window {
    @frames.pop_front()
    @busy_times.pop_front()
  }

  @busy_times.push_back(@waits.busy_time(latest))
  @frames.push_back(latest)
}

pub fn Baseline.usual_duration(self) -> Micros {
  require not @frames.is_empty()

  claim result == median_duration(@frames.items())

  median(@frames.map(each => each.duration))
}

pub fn Baseline.usual_busy(self) -> Micros {
  require not @frames.is_empty()

  claim result == median_busy(@frames.items(), @waits)

  median(@busy_times.map(time => time))
}

// The own time, in one ordinary frame, of each piece of a subject's work, or none if it didn't run.
pub type Sample = List<Micros?>

pub spec fn are_samples(samples: [Sample], subject: Frame, ordinary: [Frame]) -> Bool {
  samples.size == ordinary.size
    and every row, sample in samples { is_sample(sample, subject, ordinary[row]) }
}

spec fn is_sample(times: [Micros?], subject: Frame, other: Frame) -> Bool {
  times.size == subject.work.size
    and every at, own in times { is_time_of(subject.path_to(at), other, own) }
}

spec fn is_time_of(path: [Text], other: Frame, own: Micros?) -> Bool {
  (own is not none) == other.has_run(path) and (own else 0) == other.own_time_of(path)
}

// A frame, the subject, set beside each of the ordinary frames of its area.
pub data Comparison { usual: Usual, samples: List<Sample> }

pub fn Baseline.compare(self, subject: Frame, threshold: Threshold) -> Comparison {
  require not @frames.is_empty()
  proved require subject.heading.area == @area

  claim result.usual.is_drawn_from(@frames.items(), subject, threshold, @waits)
  claim are_samples(result.samples, subject, ordinary_frames(@frames.items(), threshold))

  // What's usual never rests on a few odd frames.
  claim result.usual.frame_count * 2 >= @frames.size

  // The median frame is no stutter, so at least one frame is ordinary.
  duration = @usual_duration()
  proof most_frames_are_ordinary(@frames.items(), threshold)
  var samples = List<Sample>()
  for done, each in @frames {
    spec ordinary =
      @frames.items()[..done].filter(other => not threshold.is_passed(other.duration, duration))

    invariant are_samples(samples, subject, ordinary)

    if not threshold.is_stutter(each.duration, duration) { samples.push(own_times(subject, each)) }
  }

  spec ordinary = ordinary_frames(@frames.items(), threshold)
  prove are_samples(samples, subject, ordinary)
  prove every at in 0..subject.work.size {
    samples.map(sample => sample[at] else 0)
      == ordinary.map(each => each.own_time_of(subject.path_to(at)))
  }

  // Work costs nothing in a frame where it didn't run.
  own = List.filled_by(subject.work.size, at => median(samples.map(sample => sample[at] else 0)))

  // With no waits named, every frame is busy throughout, so there's no need for a second sort.
  busy = if @waits.is_empty() { duration } else { @usual_busy() }
  Comparison { usual: Usual { duration, busy, own, frame_count: samples.size }, samples }
}

// Work is matched by its whole path.
fn own_times(subject: Frame, other: Frame) -> Sample {
  claim is_sample(result, subject, other)

  var matches = List<Size?>()
  for done, work in subject.work {
    invariant matches.size == done
    invariant every at, found in matches { is_position_of(subject.path_to(at), other, found) }

    proof if work.parent is some(parent) {
      child_is_found(subject.path_to(parent), other, matches[parent], work.name)
    }

    matches.push(match work.parent {
      none => root
      some(parent) if matches[parent] is some(at) => other.work[at].children.get(work.name)
      else => none
    })
  }

  prove every at, found in matches {
    other.own_time_of(subject.path_to(at))
      == if found is some(same) { other.work[same].own } else { 0 }
  } by {
    own_time_is_found(subject.path_to(at), other, found)
  }

  matches.map(found => found.map(at => other.work[at].own))
}

pub spec fn runs_in(frames: [Frame], path: [Text]) -> [Micros] {
  frames.filter(each => each.has_run(path)).map(each => each.own_time_of(path))
}

// Returns the own time of one piece of the subject's work, in each ordinary frame where it ran.
pub fn Comparison.ordinary_runs(self, at: Size) -> List<Micros> {
  @samples.filter_map(sample => sample[at])
}
