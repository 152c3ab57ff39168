// Everything that has been learned from the log so far.
import ./assembler { Assembler, Broken, Outcome, carries_on, fits }
import ./baseline { Baseline, Threshold, recent }
import ./cause { Cause, CauseId }
import ./event { Micros }
import ./frame { Frame, charges_innermost }
import ./latest { Latest, keep_latest }
import ./stutter { Stutter }
import ./timeline { Timeline }
import ./verdicts { are_verdicts, seen_in }
import ./wait_check { WaitCheck }
import ./waits { Waits }

// An area's frames aren't judged until it has this many, and then the early ones are judged too.
pub const frames_to_learn = 30

const max_broken_kept = 100

// An area that has whole frames, but too few for them to be judged.
pub data UnjudgedArea { name: Text, frame_count: Size, longest: Micros, longest_number: Size }

spec fn UnjudgedArea.sums_up(self, seen: [Frame]) -> Bool {
  @frame_count == seen.size
    and seen.size < 30
    and (every each in seen { each.duration <= @longest })
    and any each in seen {
      each.duration == @longest and each.heading.number == @longest_number
    }
}

pub type Monitor {
  pub readonly causes: List<Cause> = [],
  pub readonly latest_stutter: Latest? = none,
  pub readonly timeline: Timeline = Timeline.new(),
  pub readonly broken_count: Size = 0,
  pub readonly unjudged_count: Size = 0,
  pub readonly latest_broken: Deque<Broken> = Deque(),  // The newest is first.
  pub readonly area: Text? = none,                      // Where the latest whole frame was drawn.
  pub readonly waits: Waits,
  pub readonly wait_check: WaitCheck,
  threshold: Threshold,
  assembler: Assembler = Assembler.new(),
  baselines: Map<Text, Baseline> = Map(),
  cause_ids: Map<List<Text>, CauseId> = Map(),

  // Every whole frame so far, and every stutter that has been found. Only proofs keep these.
  whole_frames: ProofOnly<List<Frame>> = proof_only([]),
  stutters: ProofOnly<List<Stutter>> = proof_only([]),
}
  claim every area, known in @baselines { known.area == area and identical(known.waits, @waits) }

  // An area's baseline is its latest whole frames.
  claim every area: Text {
    match @baselines.get(area) {
      some(known) => identical(known.frames.items(), recent(seen_in(@whole_frames, area)))
      none => seen_in(@whole_frames, area).is_empty()
    }
  }

  // Every frame that's counted is exactly one of broken, judged and unjudged.
  claim @timeline.frame_count == @broken_count + @whole_frames.size
  claim @unjudged_count == verdicts.unjudged_count(@whole_frames)

  claim identical(@wait_check.waits, @waits) and identical(@wait_check.frames, @whole_frames)

  // A path has at most one cause, which holds just the stutters that are blamed on it.
  claim every id, each in @causes { @cause_ids.get(each.path) == id }
  claim every path, id in @cause_ids { id < @causes.size and @causes[id].path == path }
  claim every each in @causes { identical(each.stutters, blamed_on(@stutters, each.path)) }

  claim every found in @stutters { identical(found.waits, @waits) }

  // No stutter is without a cause.
  claim every found in @stutters {
    any each in @causes { found.is_blamed_on(each.path) }
  }
  claim @causes.sum(each => Int(each.count)) == @stutters.size

  claim match @latest_stutter {
    some(latest) => latest.is_latest_of(@stutters, @causes)
    none => @stutters.is_empty()
  }

  claim every method {
    @threshold == old @threshold and identical(@waits, old @waits)
  }

  // Each frame that's due has been judged exactly once. `add_stutter` is only part of that job.
  claim every method except [add_stutter] {
    if (old self).is_up_to_date() { @is_up_to_date() }
  }

  // The assembler is a frame ahead while its outcome is being added.
  claim every method except [add_outcome, add_whole] {
    if (old self).counts_epochs() { @counts_epochs() }
  }

spec fn Monitor.counts_epochs(self) -> Bool { @assembler.clock.has_counted(@whole_frames) }

spec fn Monitor.is_up_to_date(self) -> Bool {
  verdicts.are_all_judged(@whole_frames, @stutters, @threshold)
}

// Whatever waits they were given, two monitors that have the same whole frames find the same
// stutters in each area, and each stutter loses as much time in both.
pub proof fn waits_change_no_verdict(a: Monitor, b: Monitor, area: Text) {
  require a.is_up_to_date() and b.is_up_to_date()
  require identical(a.whole_frames, b.whole_frames) and a.threshold == b.threshold

  spec in_a = verdicts.found_in(a.stutters, area)
  spec in_b = verdicts.found_in(b.stutters, area)
  claim a.unjudged_count == b.unjudged_count
  claim in_a.size == in_b.size and every at, found in in_a {
    identical(found.frame, in_b[at].frame) and found.excess() == in_b[at].excess()
  }
}

// No frame after the latest stutter has been slow in an area that's judged, even if that area's
// frames were judged first.
pub proof fn no_later_frame_stuttered(watcher: Monitor, area: Text, at: Size) {
  spec seen = seen_in(watcher.whole_frames, area)

  require watcher.is_up_to_date() and verdicts.is_slow(seen, at, watcher.threshold)

  claim watcher.latest_stutter is some(latest) and latest.found.number() >= seen[at].heading.number

  verdicts.slow_frame_is_found(
    verdicts.found_in(watcher.stutters, area),
    seen,
    at,
    watcher.threshold,
  )
}

spec fn blamed_on(stutters: [Stutter], path: [Text]) -> [Stutter] {
  stutters.filter(found => found.is_blamed_on(path))
}

pub fn Monitor.new(
  threshold: Threshold = Threshold {},
  take waits: Waits = Waits.new(),
) -> Monitor {
  claim result.is_up_to_date() and result.counts_epochs() and result.threshold == threshold
  claim identical(result.waits, old waits)

  Monitor { threshold, wait_check: WaitCheck.new(waits), waits }
}

pub fn Monitor.add_line(edit self, line: [u8]) {
  spec open = (old @assembler).open_frame()

  // The assembler gets each line once.
  claim Assembler.add.calls.size == 1 and Assembler.restart never called
  claim before Assembler.add(_, parsed) { parsed == event.parse(line) }

  // Every broken frame is counted, even one that never began.
  claim if Assembler.add returned some(:broken(_)) { @broken_count == old @broken_count + 1 }

  // A line that doesn't fit in its frame has that frame counted as broken.
  claim if open is some(current) {
    @broken_count == old @broken_count + if fits(current, event.parse(line)) { 0 } else { 1 }
  }

  // While its lines fit, a frame stays open until it's drawn.
  claim if open is some(current)
      and fits(current, event.parse(line))
      and event.parse(line) is not :event(_, :drawn) {
    @assembler.open_frame() is some(after) and carries_on(current, event.parse(line), after)
  }

  // Only the last line of a whole frame can change a baseline or a cause.
  claim (identical(@baselines, old @baselines) and identical(@causes, old @causes))
    or (open is some(current)
      and event.parse(line) is :event(_, :drawn)
      and fits(current, event.parse(line)))

  // That line adds its frame to the whole ones, and no other line adds any.
  claim if open is some(current)
      and event.parse(line) is :event(time, :drawn)
      and fits(current, event.parse(line)) {
    @whole_frames.last() is some(whole)
      and identical(@whole_frames, old @whole_frames + [whole])
      and whole.heading == current.heading
      and whole.duration == time - current.heading.start
      and charges_innermost(current, time, whole.work)
  } else {
    identical(@whole_frames, old @whole_frames)
  }

  if @assembler.add(event.parse(line)) is some(outcome) { @add_outcome(outcome) }
}

// Call this when the log starts again from its first line. What was found so far is kept.
pub fn Monitor.restart_log(edit self) {
  claim identical(@baselines, old @baselines) and identical(@causes, old @causes)
  claim identical(@whole_frames, old @whole_frames) and @assembler.open_frame() is none

  // A frame that the old log left unfinished is counted as broken.
  claim @broken_count == old @broken_count + Int((old @assembler).open_frame() is not none)

  if @assembler.restart() is some(outcome) { @add_outcome(outcome) }
}

pub fn Monitor.stutter_count(self) -> Int {
  claim result == @stutters.size

  @causes.sum(each => Int(each.count))
}

pub fn Monitor.stray_lines(self) -> Size { @assembler.stray_lines }

// The current area's baseline, or none while that's still being learned.
fn Monitor.learned(self) -> read Baseline? {
  known = try @baselines.get(try @area)
  if known.frames.size < frames_to_learn { none } else { known }
}

pub fn Monitor.usual_duration(self) -> Micros? { @learned()?.usual_duration() }

pub fn Monitor.usual_busy(self) -> Micros? { @learned()?.usual_busy() }

// Areas go by their longest frames, with the longest and then the earliest first.
pub fn Monitor.unjudged_areas(self) -> List<UnjudgedArea> {
  claim every listed in result { listed.sums_up(seen_in(@whole_frames, listed.name)) }

  // No freeze is hidden: an area that's left out has been judged, or has no frames.
  claim every area: Text {
    if 1 <= seen_in(@whole_frames, area).size < 30 {
      any listed in result { listed.name == area }
    }
  }

  var areas = @baselines.filter_map((_, known) => as_unjudged(known))
  areas.sort_by(area => (-area.longest, area.longest_number))
  areas
}

fn as_unjudged(known: Baseline) -> UnjudgedArea? {
  claim (result is not none) == (1 <= known.frames.size < 30)
  claim if result is some(listed) {
    listed.name == known.area and listed.sums_up(known.frames.items())
  }

  if known.frames.size >= frames_to_learn { return none }

  // Of frames that are equally long, this is the earliest.
  at = try known.frames.map(each => each.duration).find_max_by(duration => duration)
  UnjudgedArea {
    name: known.area,
    frame_count: known.frames.size,
    longest: known.frames[at].duration,
    longest_number: known.frames[at].heading.number,
  }
}

fn Monitor.add_outcome(edit self, take outcome: Outcome) {
  // A broken frame is counted, and has no effect on any baseline or cause.
  claim if old outcome is :broken(_) {
    @broken_count == old @broken_count + 1
      and identical(@baselines, old @baselines)
      and identical(@causes, old @causes)
  }

  match take outcome {
    :whole(whole) => @add_whole(whole)
    :broken(broken) => {
      @timeline.add_broken()
      @broken_count += 1
      @latest_broken.push_front(broken)
      if @latest_broken.size > max_broken_kept { @latest_broken.pop_back() }
    }
  }
}

fn Monitor.add_whole(edit self, take whole: Frame) {
  claim identical(@whole_frames, old @whole_frames + [old whole])

  proof verdicts.unjudged_count_moves(@whole_frames, whole)
  @whole_frames = proof_only(@whole_frames + [whole])
  @timeline.add_whole(whole.duration, @waits.busy_time(whole))
  @wait_check.add(whole)
  area = whole.heading.area
  edit known = @baselines.get_or_insert_by(area, () => Baseline.new(area, @waits))
  known.add(whole)
  if known.frames.size < frames_to_learn { @unjudged_count += 1 }
  if known.frames.size == frames_to_learn { @unjudged_count -= frames_to_learn - 1 }

  stutters = new_stutters(known, @threshold, proof_only(seen_in(@whole_frames, area)))
  spec due = stutters
  for done, found in take stutters {
    invariant identical(@stutters, old @stutters + due[..done])

    @add_stutter(found)
  }

  proof verdicts.all_stay_judged(old @whole_frames, old whole, old @stutters, due, @threshold)
  @area = area
}

// Judges the frames that fall due now that the baseline has one more.
fn new_stutters(
  known: Baseline,
  threshold: Threshold,
  seen: ProofOnly<List<Frame>>,
) -> List<Stutter> {
  proved require identical(known.frames.items(), recent(seen))

  claim are_verdicts(result, seen, verdicts.first_due(seen), seen.size, threshold)
  claim every found in result { found.frame.heading.area == known.area }
  claim every found in result { identical(found.waits, known.waits) }
  claim every found in result { found.frame.duration > found.usual.duration }

  count = known.frames.size
  if count < frames_to_learn { return [] }

  usual = known.usual_duration()
  first_due = if count == frames_to_learn { 0 } else { count - 1 }
  var stutters = List<Stutter>()
  for at in first_due..count {
    invariant are_verdicts(
      stutters,
      seen,
      verdicts.first_due(seen),
      seen.size - count + at,
      threshold,
    )

    prove identical(verdicts.peers(seen, seen.size - count + at), known.frames.items())
    due = known.frames[at]
    if threshold.is_stutter(due.duration, usual) {
      stutters.push(Stutter.new(due, known, threshold))
    }
  }

  stutters
}

fn Monitor.add_stutter(edit self, take found: Stutter) {
  proved require found.frame.duration > found.usual.duration and identical(found.waits, @waits)

  claim identical(@stutters, old @stutters + [old found])

  @stutters = proof_only(@stutters + [found])
  id = @cause_ids.get_or_insert(found.blamed_path(), @causes.size)
  @timeline.mark_stutter(found.number(), id)
  keep_latest(edit @latest_stutter, id, found)
  if id == @causes.size { @causes.push(Cause.new(found)) } else { @causes[id].add(found) }
}
