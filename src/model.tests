// A slow, plain model of the monitor, written from the rules in README.md and NOTES.md. It looks at
// a whole playtest at once, and shares no code or constant with the program.

// A frame as the game meant it, so the model reads no log. `own` has the own time of each path, in
// the order in which they first ran, beginning with "" for the frame itself.
pub data Played { number: Int, area: Text, start: Int, own: Map<Text, Int>, is_whole: Bool }

pub fn Played.duration(self) -> Int { @own.values().sum() }

// The frame itself has no name, so it's always busy.
pub fn Played.busy(self, waits: [Text]) -> Int {
  @own.map((path, own) => if is_wait(path, waits) { 0 } else { own }).sum()
}

fn is_wait(path: Str, waits: [Text]) -> Bool { waits.any(name => path.ends_with("/{name}")) }

pub data Example {
  number: Int,
  area: Text,
  start: Int,
  duration: Int,
  usual_duration: Int,
  busy: Int,
  usual_busy: Int,
  ordinary_frames: Int,
  costs: List<Cost>,
  is_excused: Bool,
  blamed: Text,
  remark: Text?,
}

pub data Cost { path: Text, own: Int, usual: Int }

pub data Finding {
  path: Text,
  count: Int,
  lost: Int,
  areas: Set<Text>,
  worst: List<Example>,
  beat: Int?,
}

fn middle(values: [Int]) -> Int { values.sorted()[(values.size - 1) / 2] }

// Returns every stutter, in the order in which they're found.
pub fn stutters(playtest: [Played], percent: Int, extra: Int, waits: [Text]) -> List<Example> {
  var found = List<Example>(), by_area = Map<Text, List<Played>>()
  for latest in playtest.filter(each => each.is_whole) {
    edit here = by_area.get_or_insert(latest.area, [])
    here.push(latest)
    if here.size < 30 { continue }

    recent = here.last_items(120)
    usual = middle(recent.map(each => each.duration()))
    too_long = usual + max(max(extra, 1), (usual * percent).ceil_div(100))
    for due in here.last_items(if here.size == 30 { 30 } else { 1 }) {
      if due.duration() >= too_long {
        usual_busy = middle(recent.map(each => each.busy(waits)))
        ordinary = recent.filter(each => each.duration() < too_long)
        found.push(compare(due, usual, usual_busy, ordinary, waits))
      }
    }
  }

  found
}

pub fn latest_of(all: [Example]) -> Example? { all.sorted_by(each => each.number).last() }

pub data Unjudged { area: Text, count: Int, longest: Int, longest_number: Int }

// Returns the areas whose frames haven't been judged, in the order in which they're listed.
pub fn unjudged(playtest: [Played]) -> List<Unjudged> {
  longest_first = playtest.filter(each => each.is_whole).sorted_by(each => -each.duration())
  areas = longest_first.group_by(each => each.area).map((area, here) => {
    Unjudged { area, count: here.size, longest: here[0].duration(), longest_number: here[0].number }
  })

  areas.filter(each => each.count < 30)
}

fn compare(
  slow: Played,
  usual_duration: Int,
  usual_busy: Int,
  ordinary: [Played],
  waits: [Text],
) -> Example {
  costs = slow.own.map((path, own) => {
    Cost { path, own, usual: middle(ordinary.map(each => each.own.get(path) else 0)) }
  })

  work = costs.filter(cost => not is_wait(cost.path, waits))
  busy = slow.busy(waits)
  waited = slow.duration() - busy
  is_excused = waited <= usual_duration < busy and work.any(cost => cost.own > cost.usual)
  suspects = if is_excused { work } else { costs }
  blamed = suspects.sorted_by(cost => (cost.usual - cost.own, -cost.own))[0].path
  Example {
    number: slow.number,
    area: slow.area,
    start: slow.start,
    duration: slow.duration(),
    usual_duration,
    busy,
    usual_busy,
    ordinary_frames: ordinary.size,
    remark: remark_on(blamed, ordinary),
    is_excused,
    blamed,
    costs,
  }
}

// The made-up playtests have only whole milliseconds.
fn remark_on(blamed: Str, ordinary: [Played]) -> Text? {
  ran = ordinary.filter_map(each => each.own.get(blamed))
  if ran.is_empty() or ran.size > ordinary.size - ran.size { return none }

  "Runs in {ran.size} of {ordinary.size} ordinary frames, at {middle(ran) / 1000}.0 ms"
}

pub fn findings(all: [Example], playtest: [Played]) -> List<Finding> {
  Set.of(all.map(each => each.blamed)).keys().map(path => {
    blamed = all.filter(each => each.blamed == path)
    Finding {
      path,
      count: blamed.size,
      lost: blamed.sum(each => each.duration - each.usual_duration),
      areas: Set.of(blamed.map(each => each.area)),
      worst: blamed.sorted_by(each => -each.duration).first_items(10),
      beat: beat(hitch_starts(blamed).last_items(32), playtest),
    }
  })
}

// A hitch begins at each of a cause's stutters that has no other in the three frames before it.
pub fn hitch_starts(blamed: [Example]) -> List<Example> {
  numbers = Set.of(blamed.map(each => each.number))
  firsts = blamed.filter(each => not [1, 2, 3].any(back => numbers.has(each.number - back)))
  firsts.sorted_by(each => each.number)
}

// A gap has no length if the clock went back anywhere in it, or stood still.
fn gap_between(earlier: Example, later: Example, playtest: [Played]) -> Int? {
  whole = playtest.filter(each => each.is_whole and earlier.number <= each.number <= later.number)
  if not whole.map(each => each.start).is_sorted() or later.start == earlier.start { return none }
  later.start - earlier.start
}

fn beat(starts: [Example], playtest: [Played]) -> Int? {
  gaps = List.filled_by(starts.size - 1, at => gap_between(starts[at], starts[at + 1], playtest))
  measured = gaps.filter_map(gap => gap)
  if measured.is_empty() { return none }

  period = middle(measured)
  regular = measured.count(gap => {
    [(9, 11), (19, 21), (29, 31)].any(((low, high)) => low * period <= gap * 10 <= high * period)
  })

  if regular >= 4 and regular >= 3 * (gaps.size - regular) { period } else { none }
}
