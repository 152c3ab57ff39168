// Frames and logs for the other tests.
import ./baseline { Baseline, Threshold }
import ./event { Micros }
import ./frame { Frame, Heading, OpenFrame }
import ./monitor { Monitor }
import ./stutter { Stutter }
import ./waits { Waits }

// A path, such as "Update/AI", and how many milliseconds its last name takes.
pub type Cost = (Str, Int)

// Returns a frame that runs each path in turn, and spends no time anywhere else.
pub fn frame_of(costs: [Cost], number: Size = 1, area: Str = "camp", start: Micros = 0) -> Frame {
  var open = OpenFrame.new(Heading { number, area, start, line_number: 1 }), now = start
  for (path, ms) in costs {
    names = path.split('/').list()
    for name in names { open.start(now, name) }
    now += ms * 1000
    for _, name in reverse names { open.end(now, name) }
  }

  open.finish(now) catch _ { panic("every start has its end") }
}

// Compares `slow` with an area whose ordinary frames have these costs.
pub fn stutter_of(take slow: Frame, ordinary: [Cost], waits: [Text] = []) -> Stutter {
  var known = Baseline.new(slow.heading.area, Waits.new(waits))
  known.add(frame_of(ordinary, area: slow.heading.area))
  Stutter.new(slow, known, Threshold {})
}

// A log that's written a few frames at a time.
pub data Playtest { text: Text = "", now: Micros = 0 }

// Adds `count` frames like that of `frame_of`.
pub fn Playtest.draw(edit self, count: Int, costs: [Cost], area: Str = "camp") {
  for _ in 0..count {
    @log("frame {area}")
    for (path, ms) in costs {
      names = path.split('/').list()
      for name in names { @log("start {name}") }
      @now += ms * 1000
      for _, name in reverse names { @log("end {name}") }
    }

    @log("drawn")
  }
}

// Of 200 frames, Paths stutters in frames 50 and 100, and Save in 120 and 150.
pub fn Playtest.with_two_causes() -> Playtest {
  var log = Playtest {}
  for (count, extra) in [
    (50, ("Paths", 40)),
    (50, ("Paths", 20)),
    (20, ("Save", 30)),
    (30, ("Save", 10)),
  ] {
    log.draw(count - 1, [("Render", 16)])
    log.draw(1, [("Render", 16), extra])
  }

  log.draw(50, [("Render", 16)])
  log
}

pub fn Playtest.log(edit self, words: Str) { @text.add("{@now} {words}\n") }

// Gives the monitor the lines that were written since the last call.
pub fn Playtest.send_to(edit self, edit watcher: Monitor) {
  for line in @text.lines() { watcher.add_line(line) }
  @text.clear()
}
