fn open_at(start: Micros) -> OpenFrame {
  OpenFrame.new(Heading { number: 1, area: "camp", start, line_number: 1, epoch: 0 })
}

// Returns the calls, own time and total time of each path.
fn costs(frame: Frame) -> Map<Text, (Int, Int, Int)> {
  totals = frame.totals()
  var by_path = Map<Text, (Int, Int, Int)>()
  for at, work in frame.work {
    by_path[frame.path(at).join("/")] = (work.calls, work.own, totals[at])
  }

  by_path
}

test "a child's time isn't its parent's own time" {
  var open = open_at(100)
  open.start(101, "Update")
  open.start(103, "AI")
  open.end(150, "AI")
  open.end(154, "Update")
  frame = open.finish(160)
  expect frame.duration == 60
  expect costs(frame).keys() == ["", "Update", "Update/AI"]
  expect costs(frame).values() == [(1, 7, 60), (1, 6, 53), (1, 47, 47)]
}

test "an end has to match the latest start" {
  var open = open_at(0)
  expect open.end(1, "AI") fails :never_started("AI")
  open.start(2, "Update")
  open.start(3, "AI")
  expect open.end(4, "Update") fails :never_ended("AI")
  expect open.end(5, "Sound") fails :never_started("Sound")
  expect open.finish(6) fails :never_ended("AI")
}

test "the frame itself can't be ended by name" {
  var open = open_at(0)
  expect open.end(1, "(frame)") fails :never_started("(frame)")
}

test "time can stand still, but can't go back" {
  var open = open_at(10)
  expect open.start(9, "AI") fails :time_went_back
  open.start(10, "AI")
  expect open.end(9, "AI") fails :time_went_back
  open.end(10, "AI")
  expect open.finish(9) fails :time_went_back
}

// With so few names, work often repeats and runs inside itself.
type Name = a | b
type Step { wait: u8, starts: Name? }
type Stopwatch { name: Text, started: Int, in_children: Int = 0 }

test "the tree agrees with timing each call and subtracting its children" (steps: List<Step>) {
  var open = open_at(0), now = 0, outermost = 0
  var watches = List<Stopwatch>(), expected = Map<Text, (Int, Int, Int)>()
  for step in steps + List.filled(steps.size, Step { wait: 1, starts: none }) {
    now += step.wait
    path = watches.map(watch => watch.name).join("/")
    if step.starts is some(started) {
      open.start(now, started.name)
      watches.push(Stopwatch { name: started.name, started: now })
    } else if watches.pop() is some(watch) {
      open.end(now, watch.name)
      took = now - watch.started
      (calls, own, total) = expected.get(path) else (0, 0, 0)
      expected[path] = (calls + 1, own + took - watch.in_children, total + took)
      if edit watches.last() is some(parent) {
        parent.in_children += took
      } else {
        outermost += took
      }
    }
  }

  expected[""] = (1, now - outermost, now)
  expect costs(open.finish(now)) == expected
}
