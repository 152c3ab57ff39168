// A slow frame, set beside the ordinary frames of its area, and the work that's to blame for it.
import ./baseline { Usual }
import ./frame { Frame, root }

pub type Stutter { pub readonly frame: Frame, pub readonly usual: Usual, pub readonly blamed: Size }
  claim @blamed < @frame.work.size and @usual.own.size == @frame.work.size

  // No work's own time grew more than that of the work that's blamed.
  claim every at, work in @frame.work {
    work.own - @usual.own[at] <= @frame.work[@blamed].own - @usual.own[@blamed]
  }

// Blame goes by own time, since a parent's total grows whenever its child does. Of two that grew
// equally, it goes to the one that took longer, and then to the one that ran first.
pub fn Stutter.new(take slow: Frame, take usual: Usual) -> Stutter {
  require usual.own.size == slow.work.size

  claim identical(result.frame, old slow) and result.usual == old usual

  var blamed = root
  for at, work in slow.work {
    leader = slow.work[blamed]
    if (work.own - usual.own[at], work.own) > (leader.own - usual.own[blamed], leader.own) {
      blamed = at
    }
  }

  Stutter { frame: slow, usual, blamed }
}

// How much more of its own time this piece of work took than usual. It's negative if it took less.
pub fn Stutter.growth(self, at: Size) -> Int { @frame.work[at].own - @usual.own[at] }

// If anything took longer than usual, work that didn't is never blamed, however much it costs.
pub proof fn steady_work_is_never_blamed(found: Stutter, at: Size) {
  require at < found.frame.work.size and found.frame.work[at].own > found.usual.own[at]

  claim found.growth(found.blamed) > 0
}

// How much longer than usual the whole frame took.
pub fn Stutter.excess(self) -> Int { @frame.duration - @usual.duration }

pub spec fn Stutter.is_blamed_on(self, path: [Text]) -> Bool { @frame.path_to(@blamed) == path }

pub fn Stutter.blamed_path(self) -> List<Text> { @frame.path(@blamed) }

pub fn Stutter.number(self) -> Size { @frame.heading.number }
