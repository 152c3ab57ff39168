// The times of the latest frames, for the graph.
import ./cause { CauseId }
import ./event { Micros }

// About 18 minutes at 60 frames a second.
const max_frames = 65_536

// One frame, or several that share a column of the graph.
pub data Bar {
  longest: Micros = 0,
  busiest: Micros = 0,  // The greatest busy time, which needn't be that of the longest frame.
  cause: CauseId? = none,
  has_broken: Bool = false,
}

// What the height of a bar stands for.
pub type Measure = frame_time | busy_time

pub fn Bar.time(self, measure: Measure) -> Micros {
  match measure {
    :frame_time => @longest
    :busy_time => @busiest
  }
}

// Frames are numbered from 1, in the order in which they're added.
pub type Timeline { pub readonly frame_count: Size = 0, latest: Deque<Bar> = Deque() }

pub fn Timeline.new() -> Timeline { Timeline {} }

pub fn Timeline.add_whole(edit self, duration: Micros, busy: Micros) {
  @add(Bar { longest: duration, busiest: busy })
}

pub fn Timeline.add_broken(edit self) { @add(Bar { has_broken: true }) }

fn Timeline.add(edit self, bar: Bar) {
  if @latest.size == max_frames { @latest.pop_front() }
  @latest.push_back(bar)
  @frame_count += 1
}

fn Timeline.forgotten(self) -> Int { @frame_count - @latest.size }

// A frame in a seldom visited area may be forgotten by the time that it's judged.
pub fn Timeline.mark_stutter(edit self, frame_number: Size, cause: CauseId) {
  if edit @latest.get(frame_number - 1 - @forgotten()) is some(bar) { bar.cause = cause }
}

// Returns up to `count` bars, ending with the latest frame. Each has the time of its longest frame,
// so zooming out never hides a stutter. If it holds several causes, it shows `preferred`, or else
// that of its longest stutter. A frame always falls in the same bar, so the graph doesn't shimmer.
pub fn Timeline.bars(self, count: Size, frames_per_bar: Size, preferred: CauseId?) -> List<Bar> {
  require frames_per_bar > 0

  end = @frame_count.ceil_div(frames_per_bar)
  first = max(end - count, @forgotten().ceil_div(frames_per_bar))
  List.filled_by(end - first, at => {
    from = (first + at) * frames_per_bar - @forgotten()
    @merge(from, min(from + frames_per_bar, @latest.size), preferred)
  })
}

fn Timeline.merge(self, from: Int, to: Int, preferred: CauseId?) -> Bar {
  var bar = Bar {}, best = (false, 0)
  for at in from..to {
    each = @latest[at]
    bar.longest = max(bar.longest, each.longest)
    bar.busiest = max(bar.busiest, each.busiest)
    bar.has_broken = bar.has_broken or each.has_broken
    priority = (each.cause == preferred, Int(each.longest))
    if each.cause is not none and priority > best { (bar.cause, best) = (each.cause, priority) }
  }

  bar
}
