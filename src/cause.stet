// All the stutters that are blamed on one piece of work, in whichever area.
import ./beat { Rhythm }
import ./stutter { Stutter }

const max_examples = 10

// The longest stutters that have been offered, longest first.
pub type Worst { pub readonly examples: List<Stutter> }
  claim 1 <= @examples.size <= max_examples
  claim every later in 0..@examples.size {
    every earlier in 0..later {
      @examples[earlier].frame.duration >= @examples[later].frame.duration
    }
  }

fn Worst.new(take first: Stutter) -> Worst { Worst { examples: [first] } }

// A stutter may be missing only if the list has ten others that are at least as long.
spec fn Worst.accounts_for(self, found: Stutter) -> Bool {
  (any kept in @examples { identical(kept, found) })
    or (@examples.size == 10
      and every kept in @examples { kept.frame.duration >= found.frame.duration })
}

fn Worst.offer(edit self, take found: Stutter) {
  claim @accounts_for(old found)
  claim every earlier in old @examples { @accounts_for(earlier) }
  claim every other: Stutter {
    if (old self).accounts_for(other) { @accounts_for(other) }
  }

  claim every kept in @examples {
    identical(kept, old found) or any earlier in old @examples { identical(kept, earlier) }
  }

  at = @examples.find_where(kept => kept.frame.duration < found.frame.duration) else @examples.size
  @examples.insert(at, found)
  @examples.truncate(max_examples)
}

// A position in `Monitor.causes`, which never changes.
pub type CauseId = Size

pub type Cause {
  pub readonly path: List<Text>,
  pub readonly count: Size,
  pub readonly lost: Duration,  // How much longer than usual its stutters took, all together.
  pub readonly areas: Set<Text>,
  pub readonly rhythm: Rhythm,
  pub readonly worst: Worst,

  // Every stutter that has been added. Only proofs keep these.
  pub readonly stutters: ProofOnly<List<Stutter>>,
}
  claim every each in @stutters { each.is_blamed_on(@path) }
  claim @count == @stutters.size

  // A Duration stops at 2^60 microseconds.
  claim @lost.micros()
    == min(@stutters.sum(each => each.frame.duration - each.usual.duration), 1 << 60)

  // The examples are its own stutters, and are the worst that it has ever had.
  claim every kept in @worst.examples {
    any each in @stutters { identical(each, kept) }
  }
  claim every each in @stutters { @worst.accounts_for(each) }

  // Its hitches are made of just these stutters.
  claim every number: Size {
    @rhythm.has_stutter(number) == any each in @stutters { each.frame.heading.number == number }
  }

  // Each hitch is timed by the start of its first frame.
  claim every number: Size {
    every start: Size {
      every epoch: Size {
        if @rhythm.has_hitch_from(number, start, epoch) {
          any each in @stutters {
            each.frame.heading.number == number
              and each.frame.heading.start == start
              and each.frame.heading.epoch == epoch
          }
        }
      }
    }
  }

pub fn Cause.new(take first: Stutter) -> Cause {
  claim identical(result.stutters, [old first])

  var rhythm = Rhythm.new()
  rhythm.add(first.number(), first.frame.heading.start, first.frame.heading.epoch)
  Cause {
    path: first.blamed_path(),
    count: 1,
    lost: first.excess() * 1us,
    areas: Set.of([first.frame.heading.area]),
    rhythm,
    stutters: proof_only([first]),
    worst: Worst.new(first),
  }
}

pub fn Cause.add(edit self, take found: Stutter) {
  proved require found.is_blamed_on(@path) and found.frame.duration > found.usual.duration

  claim @path == old @path and identical(@stutters, old @stutters + [old found])

  @count += 1
  @lost += found.excess() * 1us
  @areas.add(found.frame.heading.area)
  @rhythm.add(found.number(), found.frame.heading.start, found.frame.heading.epoch)
  @stutters = proof_only(@stutters + [found])
  @worst.offer(found)
}
