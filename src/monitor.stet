// Everything that has been learned from the log so far. The monitor hands each frame to its parts,
// and files the stutters that they find under their causes.
import ./areas { Areas }
import ./assembler { Assembler, Broken, Outcome, carries_on, fits }
import ./baseline { Threshold }
import ./cause { Cause, CauseId }
import ./event { Micros }
import ./frame { Frame, charges_innermost }
import ./latest { Latest, keep_latest }
import ./stutter { Stutter }
import ./timeline { Timeline }
import ./verdicts { seen_in }
import ./wait_check { WaitCheck }
import ./waits { Waits }

const max_broken_kept = 100

pub type Monitor {
  pub readonly causes: List<Cause> = [],
  pub readonly latest_stutter: Latest? = none,
  pub readonly timeline: Timeline = Timeline.new(),
  pub readonly broken_count: Size = 0,
  pub readonly latest_broken: Deque<Broken> = Deque(),  // The newest is first.
  pub readonly area: Text? = none,                      // Where the latest whole frame was drawn.
  pub readonly waits: Waits,
  pub readonly areas: Areas,
  pub readonly wait_check: WaitCheck,
  assembler: Assembler = Assembler.new(),
  cause_ids: Map<List<Text>, CauseId> = Map(),

  // Every stutter that has been found. Only proofs keep these.
  stutters: ProofOnly<List<Stutter>> = proof_only([]),
}
  // Every frame that's counted is either broken or in `areas`, where it's judged or unjudged.
  claim @timeline.frame_count == @broken_count + @areas.whole_frames.size

  // The parts have been given the same waits and the same frames.
  claim identical(@areas.waits, @waits) and identical(@wait_check.waits, @waits)
  claim identical(@wait_check.frames, @areas.whole_frames)

  // A path has at most one cause, which holds just the stutters that are blamed on it.
  claim every id, each in @causes { @cause_ids.get(each.path) == id }
  claim every path, id in @cause_ids { id < @causes.size and @causes[id].path == path }
  claim every each in @causes { identical(each.stutters, blamed_on(@stutters, each.path)) }

  claim every found in @stutters { identical(found.waits, @waits) }

  // No stutter is without a cause.
  claim every found in @stutters {
    any each in @causes { found.is_blamed_on(each.path) }
  }
  claim @causes.sum(each => Int(each.count)) == @stutters.size

  claim match @latest_stutter {
    some(latest) => latest.is_latest_of(@stutters, @causes)
    none => @stutters.is_empty()
  }

  claim every method {
    @areas.threshold == old @areas.threshold and identical(@waits, old @waits)
  }

  // Each frame that's due has been judged exactly once. `add_stutter` is only part of that job.
  claim every method except [add_stutter] {
    if (old self).is_up_to_date() { @is_up_to_date() }
  }

  // The assembler is a frame ahead while its outcome is being added.
  claim every method except [add_outcome, add_whole] {
    if (old self).counts_epochs() { @counts_epochs() }
  }

spec fn Monitor.counts_epochs(self) -> Bool { @assembler.clock.has_counted(@areas.whole_frames) }

spec fn Monitor.is_up_to_date(self) -> Bool {
  verdicts.are_all_judged(@areas.whole_frames, @stutters, @areas.threshold)
}

// Whatever waits they were given, two monitors that have the same whole frames find the same
// stutters in each area, and each stutter loses as much time in both.
pub proof fn waits_change_no_verdict(a: Monitor, b: Monitor, area: Text) {
  require a.is_up_to_date() and b.is_up_to_date()
  require identical(a.areas.whole_frames, b.areas.whole_frames)
    and a.areas.threshold == b.areas.threshold

  spec in_a = verdicts.found_in(a.stutters, area)
  spec in_b = verdicts.found_in(b.stutters, area)
  claim a.areas.unjudged_count == b.areas.unjudged_count
  claim in_a.size == in_b.size and every at, found in in_a {
    identical(found.frame, in_b[at].frame) and found.excess() == in_b[at].excess()
  }
}

// No frame after the latest stutter has been slow in an area that's judged, even if that area's
// frames were judged first.
pub proof fn no_later_frame_stuttered(watcher: Monitor, area: Text, at: Size) {
  spec seen = seen_in(watcher.areas.whole_frames, area)

  require watcher.is_up_to_date() and verdicts.is_slow(seen, at, watcher.areas.threshold)

  claim watcher.latest_stutter is some(latest) and latest.found.number() >= seen[at].heading.number

  verdicts.slow_frame_is_found(
    verdicts.found_in(watcher.stutters, area),
    seen,
    at,
    watcher.areas.threshold,
  )
}

spec fn blamed_on(stutters: [Stutter], path: [Text]) -> [Stutter] {
  stutters.filter(found => found.is_blamed_on(path))
}

pub fn Monitor.new(
  threshold: Threshold = Threshold {},
  take waits: Waits = Waits.new(),
) -> Monitor {
  claim result.is_up_to_date() and result.counts_epochs() and result.areas.threshold == threshold
  claim identical(result.waits, old waits)

  Monitor { areas: Areas.new(threshold, waits), wait_check: WaitCheck.new(waits), waits }
}

pub fn Monitor.add_line(edit self, line: [u8]) {
  spec open = (old @assembler).open_frame()

  // The assembler gets each line once.
  claim Assembler.add.calls.size == 1 and Assembler.restart never called
  claim before Assembler.add(_, parsed) { parsed == event.parse(line) }

  // Every broken frame is counted, even one that never began.
  claim if Assembler.add returned some(:broken(_)) { @broken_count == old @broken_count + 1 }

  // A line that doesn't fit in its frame has that frame counted as broken.
  claim if open is some(current) {
    @broken_count == old @broken_count + if fits(current, event.parse(line)) { 0 } else { 1 }
  }

  // While its lines fit, a frame stays open until it's drawn.
  claim if open is some(current)
      and fits(current, event.parse(line))
      and event.parse(line) is not :event(_, :drawn) {
    @assembler.open_frame() is some(after) and carries_on(current, event.parse(line), after)
  }

  // Only the last line of a whole frame can change a baseline or a cause.
  claim (identical(@areas, old @areas) and identical(@causes, old @causes))
    or (open is some(current)
      and event.parse(line) is :event(_, :drawn)
      and fits(current, event.parse(line)))

  // That line adds its frame to the whole ones, and no other line adds any.
  claim if open is some(current)
      and event.parse(line) is :event(time, :drawn)
      and fits(current, event.parse(line)) {
    @areas.whole_frames.last() is some(whole)
      and identical(@areas.whole_frames, old @areas.whole_frames + [whole])
      and whole.heading == current.heading
      and whole.duration == time - current.heading.start
      and charges_innermost(current, time, whole.work)
  } else {
    identical(@areas.whole_frames, old @areas.whole_frames)
  }

  if @assembler.add(event.parse(line)) is some(outcome) { @add_outcome(outcome) }
}

// Call this when the log starts again from its first line. What was found so far is kept.
pub fn Monitor.restart_log(edit self) {
  claim identical(@areas, old @areas) and identical(@causes, old @causes)
  claim @assembler.open_frame() is none

  // A frame that the old log left unfinished is counted as broken.
  claim @broken_count == old @broken_count + Int((old @assembler).open_frame() is not none)

  if @assembler.restart() is some(outcome) { @add_outcome(outcome) }
}

pub fn Monitor.stutter_count(self) -> Int {
  claim result == @stutters.size

  @causes.sum(each => Int(each.count))
}

pub fn Monitor.stray_lines(self) -> Size { @assembler.stray_lines }

// These two are for the current area, and are none while that's still being learned.
pub fn Monitor.usual_duration(self) -> Micros? { @areas.learned(try @area)?.usual_duration() }

pub fn Monitor.usual_busy(self) -> Micros? { @areas.learned(try @area)?.usual_busy() }

fn Monitor.add_outcome(edit self, take outcome: Outcome) {
  // A broken frame is counted, and has no effect on any baseline or cause.
  claim if old outcome is :broken(_) {
    @broken_count == old @broken_count + 1
      and identical(@areas, old @areas)
      and identical(@causes, old @causes)
  }

  match take outcome {
    :whole(whole) => @add_whole(whole)
    :broken(broken) => {
      @timeline.add_broken()
      @broken_count += 1
      @latest_broken.push_front(broken)
      if @latest_broken.size > max_broken_kept { @latest_broken.pop_back() }
    }
  }
}

fn Monitor.add_whole(edit self, take whole: Frame) {
  spec earlier = old @areas.whole_frames

  claim identical(@areas.whole_frames, earlier + [old whole])

  @area = whole.heading.area
  @timeline.add_whole(whole.duration, @waits.busy_time(whole))
  @wait_check.add(whole)
  stutters = @areas.add(whole)
  spec due = stutters
  for done, found in take stutters {
    invariant identical(@stutters, old @stutters + due[..done])

    @add_stutter(found)
  }

  proof verdicts.all_stay_judged(earlier, old whole, old @stutters, due, @areas.threshold)
}

fn Monitor.add_stutter(edit self, take found: Stutter) {
  proved require found.frame.duration > found.usual.duration and identical(found.waits, @waits)

  claim identical(@stutters, old @stutters + [old found])

  @stutters = proof_only(@stutters + [found])
  id = @cause_ids.get_or_insert(found.blamed_path(), @causes.size)
  @timeline.mark_stutter(found.number(), id)
  keep_latest(edit @latest_stutter, id, found)
  if id == @causes.size { @causes.push(Cause.new(found)) } else { @causes[id].add(found) }
}
