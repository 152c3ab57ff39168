// The work that the user has named as waiting, and how that splits a frame's time.
import ./event { Micros }
import ./frame { Frame, Work }

// The names are in the order given. Every baseline and stutter shares them.
pub type Waits { pub readonly names: Frozen<Set<Text>> }

// Spaces around a name are dropped, as they are in the log.
pub fn Waits.new(names: [Text] = []) -> Waits {
  Waits { names: Frozen.of(Set.of(names.map(name => "{name.trim()}"))) }
}

pub fn Waits.is_empty(self) -> Bool { @names.is_empty() }

// The frame itself is never a wait, whatever the names are.
pub fn Waits.has(self, work: Work) -> Bool { work.parent is not none and @names.has(work.name) }

pub spec fn Waits.waiting_in(self, whole: Frame) -> Int {
  whole.work.sum(each => if @has(each) { each.own } else { 0 })
}

pub spec fn Waits.busy_in(self, whole: Frame) -> Micros {
  // Every moment is either busy or waiting, and never both.
  claim result + @waiting_in(whole) == whole.duration
  claim if @is_empty() { result == whole.duration }

  whole.work.sum(each => if @has(each) { 0 } else { each.own })
}

// Only a wait's own time counts, and not that of what runs inside it.
pub fn Waits.waiting_time(self, whole: Frame) -> Micros {
  claim result == @waiting_in(whole)

  if @is_empty() { return 0 }
  whole.work.sum(each => if @has(each) { Int(each.own) } else { 0 })
}

pub fn Waits.busy_time(self, whole: Frame) -> Micros {
  claim result == @busy_in(whole)

  whole.duration - @waiting_time(whole)
}
