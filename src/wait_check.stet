// Looks out for waits whose names may be mistyped, since no work has had them.
import ./frame { Frame }
import ./waits { Waits }

// A name isn't suspected until there are this many whole frames in all.
const frames_to_warn = 30

pub type WaitCheck {
  pub readonly waits: Waits,
  unseen: Set<Text>,
  frame_count: Size = 0,

  // Every frame that has been added. Only proofs keep these.
  pub readonly frames: ProofOnly<List<Frame>> = proof_only([]),
}
  claim @frame_count == @frames.size
  claim every name: Text {
    @unseen.has(name) == (@waits.names.has(name) and has_never_run(name, @frames))
  }

spec fn has_never_run(name: Text, frames: [Frame]) -> Bool {
  every each in frames { not each.has_work_named(name) }
}

pub fn WaitCheck.new(take waits: Waits) -> WaitCheck {
  WaitCheck { unseen: Set.of(waits.names.keys()), waits }
}

pub fn WaitCheck.add(edit self, whole: Frame) {
  claim identical(@frames, old @frames + [whole])

  cross_off(edit @unseen, whole)
  @frame_count += 1
  @frames = proof_only(@frames + [whole])
}

fn cross_off(edit names: Set<Text>, whole: Frame) {
  claim every name: Text {
    names.has(name) == ((old names).has(name) and not whole.has_work_named(name))
  }

  if names.is_empty() { return }
  for each in whole.work {
    if each.parent is not none { names.swap_remove(each.name) }
  }
}

// The names that the user should check, in the order given.
pub fn WaitCheck.suspect_names(self) -> List<Text> {
  claim if @frames.size < 30 {
    result.is_empty()
  } else {
    result == @waits.names.keys().filter(name => has_never_run(name, @frames))
  }

  if @frame_count < frames_to_warn { return [] }
  @waits.names.keys().filter(name => @unseen.has(name))
}
