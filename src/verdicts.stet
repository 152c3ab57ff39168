// Which of an area's frames are stutters, given all the whole frames that have been `seen` there.
// Only claims use this. Its numbers come from README.md, and not from the code that it judges.
import ./baseline { Threshold, median_busy, median_duration, ordinary_frames, recent }
import ./frame { Frame }
import ./median { middle_of }
import ./stutter { Stutter }

part proofs/verdicts

// A frame is compared with the recent ones as it arrives, and the first 30 with each other.
pub spec fn peers(seen: [Frame], at: Int) -> [Frame] {
  recent(seen[..min(max(at + 1, 30), seen.size)])
}

pub spec fn is_slow(seen: [Frame], at: Int, threshold: Threshold) -> Bool {
  seen.size >= 30
    and seen.get(at) is some(each)
    and threshold.is_passed(each.duration, median_duration(peers(seen, at)))
}

// A frame that's slow beside every other in a learned area is never missed, wherever it comes.
pub proof fn a_lone_freeze_is_caught(seen: [Frame], at: Size, threshold: Threshold) {
  require seen.size >= 30 and at < seen.size
  require every other, each in seen {
    other == at or threshold.is_passed(seen[at].duration, each.duration)
  }

  claim is_slow(seen, at, threshold)

  spec end = max(at + 1, 30)
  spec first = max(end - 120, 0)
  spec durations = peers(seen, at).map(each => each.duration)
  middle_is_another(durations, at - first)
}

// An area in which no frame is slow beside any other has no stutters, however slowly it all runs.
pub proof fn steady_play_never_stutters(seen: [Frame], at: Size, threshold: Threshold) {
  require at < seen.size
  require every each in seen { not threshold.is_passed(seen[at].duration, each.duration) }

  claim not is_slow(seen, at, threshold)
}

// Whether `found` is the frame at this position, set beside what's usual among its peers.
pub spec fn is_verdict_on(found: Stutter, seen: [Frame], at: Int, threshold: Threshold) -> Bool {
  seen.get(at) is some(each)
    and identical(found.frame, each)
    and found.usual.is_drawn_from(peers(seen, at), each, threshold, found.waits)
    and found.has_due_remark(ordinary_frames(peers(seen, at), threshold))
}

// Whether `found` has one stutter for each slow frame in `from..to`, in order, and no others.
pub spec fn are_verdicts(
  found: [Stutter],
  seen: [Frame],
  from: Int,
  to: Int,
  threshold: Threshold,
) -> Bool {
  slow = range_list(from, to).filter(at => is_slow(seen, at, threshold))
  found.size == slow.size
    and every nth, at in slow { is_verdict_on(found[nth], seen, at, threshold) }
}

// The first of the frames that fall due with the latest one.
pub spec fn first_due(seen: [Frame]) -> Int {
  if seen.size <= 30 { 0 } else { seen.size - 1 }
}

pub spec fn seen_in(frames: [Frame], area: Text) -> [Frame] {
  frames.filter(each => each.heading.area == area)
}

// How many of these frames are in areas that have too few for any verdict.
pub spec fn unjudged_count(frames: [Frame]) -> Int {
  frames.count(each => seen_in(frames, each.heading.area).size < 30)
}

pub spec fn found_in(stutters: [Stutter], area: Text) -> [Stutter] {
  stutters.filter(found => found.frame.heading.area == area)
}

spec fn is_area_judged(
  area: Text,
  frames: [Frame],
  stutters: [Stutter],
  threshold: Threshold,
) -> Bool {
  seen = seen_in(frames, area)
  are_verdicts(found_in(stutters, area), seen, 0, seen.size, threshold)
}

// Whether `stutters` are just the slow ones among `frames`, with each judged by its own area.
pub spec fn are_all_judged(frames: [Frame], stutters: [Stutter], threshold: Threshold) -> Bool {
  every area: Text { is_area_judged(area, frames, stutters, threshold) }
}
