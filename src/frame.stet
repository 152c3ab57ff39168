// One frame's tree of work, and how the frame's time is shared out among it.
import ./event { Micros }

// The position of the frame itself in its tree. Its own time is whatever no named work covers.
pub const root: Size = 0
pub const root_name = "(frame)"

// A time of a second or more that loses its first digits comes out at least this much too early.
const least_cut_error = 1_000_000

// Every run, in one frame, of the work that has this name and this parent. A tree is a flat list of
// these, in which a parent comes before its children, so no depth of nesting needs recursion.
pub data Work {
  name: Text,
  parent: Size?,
  children: Map<Text, Size> = Map(),
  calls: Size = 1,
  own: Micros = 0,
}

// Only the root has no parent, and parents and children agree about each other.
pub spec fn is_tree(work: [Work]) -> Bool {
  every at, each in work {
    (every name, child in each.children {
      at < child < work.size and work[child].name == name and work[child].parent == at
    })
      and match each.parent {
        none => at == root
        some(parent) => parent < at and work[parent].children.get(each.name) == at
      }
  }
}

// Which frame this is, and where and when it began.
pub data Heading {
  number: Size,
  area: Text,
  start: Micros,
  line_number: Size,

  // How often the clock had gone back by `start`. Times can be compared only within one epoch.
  epoch: Size,
}

// What makes a frame broken.
pub type Flaw =
  | never_ended(name: Text)
  | never_started(name: Text)
  | frame_never_ended
  | frame_never_started
  | first_line_may_be_cut
  | time_went_back
  | unreadable_line

// A whole frame, in which every start met its end. Only `OpenFrame.finish` makes one.
pub type Frame {
  pub readonly heading: Heading,
  pub readonly duration: Micros,
  pub readonly work: List<Work>,
}
  claim @work.size > 0 and is_tree(@work)

  // No time is charged twice, and none goes missing.
  claim @work.sum(each => each.own) == @duration

// Returns the time that each piece of work took, including its children.
pub fn Frame.totals(self) -> List<Micros> {
  var totals = @work.map(each => each.own)
  for at, each in reverse @work {
    if each.parent is some(parent) { totals[parent] += totals[at] }
  }

  totals
}

// The names that lead from the root to this piece of work. The root's path is empty.
pub spec fn Frame.path_to(self, at: Int) -> [Text] {
  decreases at

  each = @work.get(at) else return []
  if each.parent is some(parent) { @path_to(parent) + [each.name] } else { [] }
}

// A path names one piece of work, so all of its runs in a frame are charged to the same place.
pub proof fn paths_are_distinct(of: Frame, a: Size, b: Size) {
  require a < of.work.size and b < of.work.size
  decreases a

  claim if of.path_to(a) == of.path_to(b) { a == b }

  if (of.work[a].parent, of.work[b].parent) is (some(above_a), some(above_b)) {
    paths_are_distinct(of, above_a, above_b)
  }
}

pub spec fn Frame.has_run(self, path: [Text]) -> Bool {
  any at in 0..@work.size { @path_to(at) == path }
}

// The frame itself doesn't count.
pub spec fn Frame.has_work_named(self, name: Text) -> Bool {
  any each in @work { each.parent is not none and each.name == name }
}

// Work that didn't run in this frame cost nothing.
pub spec fn Frame.own_time_of(self, path: [Text]) -> Micros {
  found = range_list(0, @work.size).find_where(at => @path_to(at) == path) else return 0
  @work[found].own
}

pub fn Frame.path(self, position: Size) -> List<Text> {
  claim result == @path_to(position)

  var names = List<Text>(), at = position
  while @work[at].parent is some(parent) {
    invariant @path_to(at) + names.reversed() == @path_to(position)

    names.push(@work[at].name)
    at = parent
  }

  names.reversed()
}

// Work that has started and not ended.
pub data Running { name: Text, position: Size }

// A frame whose lines are still arriving. After a flaw, it's of no more use.
pub type OpenFrame {
  pub readonly heading: Heading,
  pub readonly now: Micros,
  pub readonly work: List<Work>,
  pub readonly running: List<Running> = [],  // The innermost is last.

  // A log that was emptied or rotated can begin in the middle of a time. So one on its first line
  // isn't trusted until another comes soon after it.
  pub readonly is_start_in_doubt: Bool,
}
  claim @work.size > 0 and is_tree(@work)
  claim @work.sum(each => each.own) == @now - @heading.start

pub fn OpenFrame.new(take heading: Heading) -> OpenFrame {
  claim result.running.is_empty() and result.now == heading.start
  claim result.is_start_in_doubt == (heading.line_number == 1)

  OpenFrame {
    now: heading.start,
    is_start_in_doubt: heading.line_number == 1,
    heading,
    work: [Work { name: root_name, parent: none }],
  }
}

fn OpenFrame.innermost(self) -> Size {
  // While nothing is running, time goes to the frame itself.
  claim if @running.is_empty() { @work[result].parent is none }
  claim if @running.last() is some(latest) { result == latest.position }

  @running.last()?.position else root
}

spec fn own_time(work: [Work], at: Int) -> Int { work.get(at)?.own else 0 }

// Whether all the time from `before` until `time` went to the innermost running work, and none to
// its parents or to anything else.
pub spec fn charges_innermost(before: OpenFrame, time: Int, after: [Work]) -> Bool {
  every at in 0..after.size {
    after[at].own
      == own_time(before.work, at) + if at == before.innermost() { time - before.now } else { 0 }
  }
}

// Whether the frame's next event may come at this time.
pub spec fn OpenFrame.allows(self, time: Int) -> Bool {
  time >= @now and (time < @now + 1_000_000 or not @is_start_in_doubt)
}

// Once the game's clock has reached one second, a frame can't go on from a first line that has only
// the last digits of its time, which are `real_start % unit`.
pub proof fn a_cut_time_is_never_believed(
  open: OpenFrame,
  real_start: Micros,
  unit: Int,
  next: Micros,
) {
  require open.is_start_in_doubt and 1_000_000 <= real_start <= next
  require unit is 10 | 100 | 1000 | 10_000 | 100_000 or 1_000_000 <= unit <= real_start
  require open.now == real_start % unit

  claim not open.allows(next)
}

fn OpenFrame.advance(edit self, time: Micros) {
  if time < @now { fail Flaw.time_went_back }
  if @is_start_in_doubt and time - @now >= least_cut_error { fail Flaw.first_line_may_be_cut }

  @is_start_in_doubt = false
  @work[@innermost()].own += time - @now
  @now = time
}

pub fn OpenFrame.start(edit self, time: Micros, name: Str) {
  claim succeeds == (old self).allows(time)
  claim if succeeds { @now == time and charges_innermost(old self, time, @work) }
  claim if succeeds { not @is_start_in_doubt }
  claim if succeeds {
    @running == old @running + [Running { name, position: @innermost() }]
  }

  // From here on, time goes to a child that has this name, and no longer to its parent.
  claim if succeeds {
    @innermost() != (old self).innermost()
      and @work[@innermost()].name == name
      and @work[@innermost()].parent == (old self).innermost()
  }

  @advance(time)
  parent = @innermost()
  position = @work[parent].children.get(name) else @work.size
  if position == @work.size {
    @work[parent].children[name] = position
    @work.push(Work { name, parent })
  } else {
    @work[position].calls += 1
  }

  @running.push(Running { name, position })
}

pub fn OpenFrame.end(edit self, time: Micros, name: Str) {
  // An end is accepted only if it matches the latest start that's still open.
  claim succeeds == ((old self).allows(time) and (old @running).last()?.name == name)
  claim if succeeds { @now == time and charges_innermost(old self, time, @work) }
  claim if succeeds { not @is_start_in_doubt }
  claim if succeeds { @running == (old @running)[..old @running.size - 1] }

  @advance(time)
  latest = @running.last() else fail Flaw.never_started(name)
  if latest.name != name {
    is_running = @running.any(each => each.name == name)
    fail if is_running { Flaw.never_ended(latest.name) } else { Flaw.never_started(name) }
  }

  @running.pop()
}

pub fn OpenFrame.finish(take self, time: Micros) -> Frame {
  // A frame is whole only if no start is left without its end.
  claim succeeds == ((old self).allows(time) and (old @running).is_empty())
  claim if succeeds { charges_innermost(old self, time, result.work) }
  claim if succeeds {
    result.heading == old @heading and result.duration == time - result.heading.start
  }

  @advance(time)
  if @running.last() is some(latest) { fail Flaw.never_ended(latest.name) }
  OpenFrame { heading, work, .. } = take self
  Frame { duration: time - heading.start, heading, work }
}
