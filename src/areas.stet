// Judges each whole frame against the baseline of its area.
import ./baseline { Baseline, Threshold, recent }
import ./frame { Frame }
import ./stutter { Stutter }
import ./verdicts { are_verdicts, seen_in }
import ./waits { Waits }

// An area's frames aren't judged until it has this many.
pub const frames_to_learn = 30

pub type Areas {
  pub readonly threshold: Threshold,
  pub readonly waits: Waits,
  pub readonly baselines: Map<Text, Baseline> = Map(),
  pub readonly unjudged_count: Size = 0,

  // Every frame that has been added. Only proofs keep these.
  pub readonly whole_frames: ProofOnly<List<Frame>> = proof_only([]),
}
  claim every area, known in @baselines { known.area == area and identical(known.waits, @waits) }

  // An area's baseline is its latest whole frames.
  claim every area: Text {
    match @baselines.get(area) {
      some(known) => identical(known.frames.items(), recent(seen_in(@whole_frames, area)))
      none => seen_in(@whole_frames, area).is_empty()
    }
  }

  claim @unjudged_count == verdicts.unjudged_count(@whole_frames)

pub fn Areas.new(threshold: Threshold, take waits: Waits) -> Areas { Areas { threshold, waits } }

// An area's baseline, or none while that's still being learned.
pub fn Areas.learned(self, area: Str) -> read Baseline? {
  known = try @baselines.get(area)
  if known.frames.size < frames_to_learn { none } else { known }
}

// Returns the stutters among the frames that fall due with this one.
pub fn Areas.add(edit self, take whole: Frame) -> List<Stutter> {
  spec seen = seen_in(old @whole_frames + [old whole], old whole.heading.area)

  claim identical(@whole_frames, old @whole_frames + [old whole])
  claim are_verdicts(result, seen, verdicts.first_due(seen), seen.size, @threshold)
  claim every found in result { found.frame.heading.area == old whole.heading.area }
  claim every found in result { identical(found.waits, @waits) }
  claim every found in result { found.frame.duration > found.usual.duration }

  proof verdicts.unjudged_count_moves(@whole_frames, whole)
  @whole_frames = proof_only(@whole_frames + [whole])
  area = whole.heading.area
  edit known = @baselines.get_or_insert_by(area, () => Baseline.new(area, @waits))
  known.add(whole)

  // Each frame is unjudged from when it arrives until it falls due.
  @unjudged_count += 1
  @unjudged_count -= due_count(known)
  judge_due_frames(known, @threshold, proof_only(seen_in(@whole_frames, known.area)))
}

// How many of an area's last frames fall due, now that it has one more. The first ones wait until
// there are enough to compare, and then all fall due together.
fn due_count(known: Baseline) -> Size {
  count = known.frames.size
  if count < frames_to_learn { 0 } else if count == frames_to_learn { count } else { 1 }
}

fn judge_due_frames(
  known: Baseline,
  threshold: Threshold,
  seen: ProofOnly<List<Frame>>,
) -> List<Stutter> {
  proved require identical(known.frames.items(), recent(seen))

  claim are_verdicts(result, seen, verdicts.first_due(seen), seen.size, threshold)
  claim every found in result { found.frame.heading.area == known.area }
  claim every found in result { identical(found.waits, known.waits) }
  claim every found in result { found.frame.duration > found.usual.duration }

  count = known.frames.size
  first_due = count - due_count(known)
  if first_due == count { return [] }

  usual = known.usual_duration()
  var stutters = List<Stutter>()
  for at in first_due..count {
    invariant are_verdicts(
      stutters,
      seen,
      verdicts.first_due(seen),
      seen.size - count + at,
      threshold,
    )

    prove identical(verdicts.peers(seen, seen.size - count + at), known.frames.items())
    due = known.frames[at]
    if threshold.is_stutter(due.duration, usual) {
      stutters.push(Stutter.new(due, known, threshold))
    }
  }

  stutters
}
