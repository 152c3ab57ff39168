// A slow frame, set beside the ordinary frames of its area, and the work that's to blame for it.
import ./baseline { Baseline, Threshold, Usual, ordinary_frames, runs_in }
import ./event { Micros }
import ./frame { Frame, root }
import ./median { median, middle_of }
import ./waits { Waits }

// Work that ran in some of the ordinary frames, but too few to have a usual cost. `own` is its
// median own time in just those.
pub data Occasional { frame_count: Size, own: Micros }

pub type Stutter {
  pub readonly frame: Frame,
  pub readonly usual: Usual,
  pub readonly waits: Waits,
  pub readonly are_waits_excused: Bool,
  pub readonly blamed: Size,
  pub readonly occasional: Occasional?,  // This is about the work that's blamed.
}
  claim @blamed < @frame.work.size and @usual.own.size == @frame.work.size

  claim @are_waits_excused == are_excused(@waits, @frame, @usual)

  // An excused wait is never blamed.
  claim not (@are_waits_excused and @waits.has(@frame.work[@blamed]))

  // Apart from those, no work's own time grew more than that of the work that's blamed.
  claim every at, work in @frame.work {
    (@are_waits_excused and @waits.has(work))
      or work.own - @usual.own[at] <= @frame.work[@blamed].own - @usual.own[@blamed]
  }

spec fn are_excused(waits: Waits, slow: Frame, usual: Usual) -> Bool {
  waits.busy_in(slow) > usual.duration
    and waits.waiting_in(slow) <= usual.duration
    and any at, work in slow.work {
      not waits.has(work) and usual.own.get(at) is some(cost) and work.own > cost
    }
}

// Whether it tells how often the blamed work ran in the `ordinary` frames, and for how long, just
// if that's in at least one of them and no more than half.
pub spec fn Stutter.has_due_remark(self, ordinary: [Frame]) -> Bool {
  runs = runs_in(ordinary, @frame.path_to(@blamed))
  if 1 <= runs.size <= ordinary.size / 2 {
    @occasional is some(told) and told.frame_count == runs.size and told.own == middle_of(runs)
  } else {
    @occasional is none
  }
}

pub fn Stutter.new(take slow: Frame, known: Baseline, threshold: Threshold) -> Stutter {
  require not known.frames.is_empty()
  proved require slow.heading.area == known.area

  claim identical(result.frame, old slow) and identical(result.waits, known.waits)
  claim result.usual.is_drawn_from(known.frames.items(), old slow, threshold, known.waits)
  claim result.has_due_remark(ordinary_frames(known.frames.items(), threshold))

  compared = known.compare(slow, threshold)
  usual = compared.usual
  waits = known.waits
  are_waits_excused = should_excuse(waits, slow, usual)
  blamed = blame(slow, usual, waits, are_waits_excused)
  spec ordinary = ordinary_frames(known.frames.items(), threshold)
  proof baseline.samples_hold_the_runs(compared.samples, slow, ordinary, blamed)
  occasional = as_occasional(compared.ordinary_runs(blamed), usual.frame_count)
  Stutter { frame: slow, usual, waits, are_waits_excused, blamed, occasional }
}

// Work that overruns a frame misses a refresh, and then has to wait up to a frame for the next.
// That wait is an effect of the stutter. A longer one may be a stall of its own.
fn should_excuse(waits: Waits, slow: Frame, usual: Usual) -> Bool {
  proved require usual.own.size == slow.work.size

  claim result == are_excused(waits, slow, usual)

  if waits.busy_time(slow) <= usual.duration or waits.waiting_time(slow) > usual.duration {
    return false
  }

  for at, work in slow.work {
    if work.own > usual.own[at] and not waits.has(work) { return true }
  }

  false
}

// Blame goes by own time, since a parent's total grows whenever its child does. Of two that grew
// equally, it goes to the one that took longer, and then to the one that ran first.
fn blame(slow: Frame, usual: Usual, waits: Waits, are_waits_excused: Bool) -> Size {
  proved require usual.own.size == slow.work.size

  claim result < slow.work.size and not (are_waits_excused and waits.has(slow.work[result]))
  claim every at, work in slow.work {
    (are_waits_excused and waits.has(work))
      or work.own - usual.own[at] <= slow.work[result].own - usual.own[result]
  }

  var blamed = root
  for at, work in slow.work {
    if are_waits_excused and waits.has(work) { continue }

    leader = slow.work[blamed]
    if (work.own - usual.own[at], work.own) > (leader.own - usual.own[blamed], leader.own) {
      blamed = at
    }
  }

  blamed
}

fn as_occasional(take runs: List<Micros>, ordinary_count: Size) -> Occasional? {
  if runs.is_empty() or runs.size * 2 > ordinary_count { return none }
  Occasional { frame_count: runs.size, own: median(runs) }
}

// How much more of its own time this piece of work took than usual. It's negative if it took less.
pub fn Stutter.growth(self, at: Size) -> Int { @frame.work[at].own - @usual.own[at] }

pub fn Stutter.is_wait(self, at: Size) -> Bool { @waits.has(@frame.work[at]) }

// If anything took longer than usual, work that didn't is never blamed, however much it costs.
pub proof fn steady_work_is_never_blamed(found: Stutter, at: Size) {
  require at < found.frame.work.size and found.frame.work[at].own > found.usual.own[at]

  claim found.growth(found.blamed) > 0
}

// A stall of more than a usual frame is never explained away: if it grew most, it gets the blame.
pub proof fn a_stall_is_never_excused(found: Stutter, at: Size) {
  require at < found.frame.work.size and found.frame.work[at].own > found.usual.duration
  require every other in 0..found.frame.work.size {
    other == at or found.growth(other) < found.growth(at)
  }

  claim found.blamed == at
}

// Work that the user didn't name can't escape blame, even if it holds a wait or runs inside one.
pub proof fn only_named_work_is_excused(found: Stutter, at: Size) {
  require at < found.frame.work.size
  require at == root or not found.waits.names.has(found.frame.work[at].name)

  claim found.growth(at) <= found.growth(found.blamed)
}

// How much longer than usual the whole frame took.
pub fn Stutter.excess(self) -> Int { @frame.duration - @usual.duration }

pub spec fn Stutter.is_blamed_on(self, path: [Text]) -> Bool { @frame.path_to(@blamed) == path }

pub fn Stutter.blamed_path(self) -> List<Text> { @frame.path(@blamed) }

pub fn Stutter.number(self) -> Size { @frame.heading.number }
