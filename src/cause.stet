// All the stutters that are blamed on one piece of work, in whichever area.
import ./beat { Rhythm }
import ./stutter { Stutter }

const max_examples = 10

// The longest stutters that have been offered, longest first.
pub type Worst { pub readonly examples: List<Stutter> }
  claim 1 <= @examples.size <= max_examples
  claim every later in 0..@examples.size {
    every earlier in 0..later {
      @examples[earlier].frame.duration >= @examples[later].frame.duration
    }
  }

fn Worst.new(take first: Stutter) -> Worst { Worst { examples: [first] } }

// A stutter may be missing only if the list is full of others that are at least as long.
spec fn Worst.accounts_for(self, found: Stutter) -> Bool {
  (any kept in @examples { identical(kept, found) })
    or (@examples.size == max_examples
      and every kept in @examples { kept.frame.duration >= found.frame.duration })
}

fn Worst.offer(edit self, take found: Stutter) {
  claim @accounts_for(old found)
  claim every earlier in old @examples { @accounts_for(earlier) }

  at = @examples.find_where(kept => kept.frame.duration < found.frame.duration) else @examples.size
  @examples.insert(at, found)
  @examples.truncate(max_examples)
}

// A position in `Monitor.causes`, which never changes.
pub type CauseId = Size

pub type Cause {
  pub readonly path: List<Text>,
  pub readonly count: Size,
  pub readonly lost: Duration,  // How much longer than usual its stutters took, all together.
  pub readonly areas: Set<Text>,
  pub readonly rhythm: Rhythm,
  pub readonly worst: Worst,
}

pub fn Cause.new(take first: Stutter) -> Cause {
  var cause = Cause {
    path: first.blamed_path(),
    count: 0,
    lost: 0s,
    areas: Set(),
    rhythm: Rhythm.new(),
    worst: Worst.new(first),
  }

  cause.tally(first)
  cause
}

pub fn Cause.add(edit self, take found: Stutter) {
  @tally(found)
  @worst.offer(found)
}

fn Cause.tally(edit self, found: Stutter) {
  @count += 1
  @lost += found.excess() * 1us
  @areas.add(found.frame.heading.area)
  @rhythm.add(found.number(), found.frame.heading.start)
}
