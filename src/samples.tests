// Frames and logs for the other tests.
import ./baseline { Baseline, Threshold }
import ./event { Micros }
import ./frame { Frame, Heading, OpenFrame }
import ./monitor { Monitor }
import ./stutter { Stutter }
import ./waits { Waits }

// A path, such as "Update/AI", and how long its last name takes. That's in milliseconds, unless a
// `unit` is given. The path "" is time that no work covers.
pub type Cost = (Str, Int)

pub const only_render: [Cost] = [("Render", 16)]

// In a game that waits for the display, 5 ms of new work makes a frame twice as long.
pub const on_time: [Cost] = [("Render", 13), ("Vsync", 3)]
pub const missed_refresh: [Cost] = [("Render", 13), ("Paths", 5), ("Vsync", 14)]

fn names_in(path: Str) -> List<Str> {
  if path.is_empty() { [] } else { path.split('/').list() }
}

// Returns a frame that runs each path in turn, and spends no time anywhere else.
pub fn frame_of(
  costs: [Cost],
  number: Size = 1,
  area: Str = "camp",
  start: Micros = 0,
  unit: Duration = 1ms,
) -> Frame {
  var open = OpenFrame.new(Heading { number, area, start, line_number: 1, epoch: 0 }), now = start
  for (path, time) in costs {
    names = names_in(path)
    for name in names { open.start(now, name) }
    now += time * unit.micros()
    for _, name in reverse names { open.end(now, name) }
  }

  open.finish(now) catch _ { panic("every start has its end") }
}

// Compares `slow` with an area whose ordinary frames have these costs.
pub fn stutter_of(take slow: Frame, ordinary: [Cost], waits: [Text] = []) -> Stutter {
  var known = Baseline.new(slow.heading.area, Waits.new(waits))
  known.add(frame_of(ordinary, area: slow.heading.area))
  Stutter.new(slow, known, Threshold {})
}

// A log that's written a few frames at a time.
pub data Playtest { text: Text = "", now: Micros = 0 }

// Adds `count` frames like that of `frame_of`.
pub fn Playtest.draw(
  edit self,
  count: Int,
  costs: [Cost],
  area: Str = "camp",
  unit: Duration = 1ms,
) {
  for _ in 0..count {
    @log("frame {area}")
    for (path, time) in costs {
      names = names_in(path)
      for name in names { @log("start {name}") }
      @now += time * unit.micros()
      for _, name in reverse names { @log("end {name}") }
    }

    @log("drawn")
  }
}

// Adds a frame that has `culprit` on top of the `ordinary` costs, between ordinary frames.
pub fn Playtest.stutter(
  edit self,
  ordinary: [Cost],
  culprit: Cost,
  frames_before: Int = 0,
  frames_after: Int = 0,
  area: Str = "camp",
) {
  @draw(frames_before, ordinary, area)
  @draw(1, ordinary + [culprit], area)
  @draw(frames_after, ordinary, area)
}

// Restarts the game's clock, and plays for `seconds`. The first frame from each of `save_seconds`
// also saves.
pub fn Playtest.play_from_zero(edit self, seconds: Int, save_seconds: [Int]) {
  @now = 0
  for second in save_seconds {
    while @now < second * 1_000_000 { @draw(1, [("Render", 20)]) }
    @draw(1, [("Render", 20), ("Save", 20)])
  }

  while @now < seconds * 1_000_000 { @draw(1, [("Render", 20)]) }
}

// Of 200 frames, Paths stutters in frames 50 and 100, and Save in 120 and 150.
pub fn Playtest.with_two_causes() -> Playtest {
  var log = Playtest {}
  log.stutter(only_render, ("Paths", 40), frames_before: 49)
  log.stutter(only_render, ("Paths", 20), frames_before: 49)
  log.stutter(only_render, ("Save", 30), frames_before: 19)
  log.stutter(only_render, ("Save", 10), frames_before: 29, frames_after: 50)
  log
}

pub fn Playtest.log(edit self, words: Str) { @text.add("{@now} {words}\n") }

// Gives the monitor the lines that were written since the last call.
pub fn Playtest.send_to(edit self, edit watcher: Monitor) {
  for line in @text.lines() { watcher.add_line(line) }
  @text.clear()
}

// Returns a monitor that has read this log.
pub fn watch(take log: Playtest) -> Monitor {
  var monitor = Monitor.new()
  log.send_to(edit monitor)
  monitor
}

// Returns each cause's path and count.
pub fn cause_counts(watcher: Monitor) -> List<Text> {
  watcher.causes.map(each => "{each.path.join("/")} {each.count}")
}
