import ./samples { Playtest, cause_counts, watch }
import ./wording

test "at 30 frames a second, every missed refresh is a stutter" {
  var log = Playtest {}
  for number in 1..=3600 {
    log.draw(1, [("Render", if number % 90 == 0 { 49_999 } else { 33_333 })], unit: 1us)
  }

  monitor = watch(log)
  expect cause_counts(monitor) == ["Render 40"] and wording.beat(monitor.causes[0]) == "every 3.0 s"

  var lenient = Monitor.new(Threshold { percent: 50 })
  log.send_to(edit lenient)
  expect cause_counts(lenient).is_empty()
}

test "stutters are grouped by the whole path of the work that's blamed" {
  var log = Playtest {}
  log.draw(40, [("AI/Sort", 5), ("Render/Sort", 5)])
  log.draw(2, [("AI/Sort", 30), ("Render/Sort", 5)])
  log.draw(1, [("AI/Sort", 5), ("Render/Sort", 30)])
  expect cause_counts(watch(log)) == ["AI/Sort 2", "Render/Sort 1"]
}

test "each area has its own normal, and a cause covers them all" {
  var log = Playtest {}
  for _ in 0..40 {
    log.draw(2, [("Render", 5), ("AI", 1)], "forest")
    log.draw(1, [("Render", 30), ("AI", 1)], "camp")
  }

  expect cause_counts(watch(log)).is_empty()

  // By the forest's normal, Render would be blamed for the first of these.
  log.draw(1, [("Render", 30), ("AI", 20)], "camp")
  log.draw(1, [("Render", 5), ("AI", 20)], "forest")
  expect cause_counts(watch(log)) == ["AI 2"]
}

test "a stutter on entering an area is caught once the area is learned, and only once" {
  var log = Playtest {}
  log.draw(1, [("Load", 200)])
  log.draw(28, [("AI", 10)])
  expect cause_counts(watch(log)).is_empty() and watch(log).usual_duration() is none
  log.draw(each(1, 2, 200), [("AI", 10)])
  expect cause_counts(watch(log)) == ["Load 1"] and watch(log).usual_duration() == 10_000
}

test "broken frames are neither stutters nor normal, however many there are" {
  var log = Playtest {}
  log.draw(30, [("AI", 10)])
  for _ in 0..150 {
    log.log("frame camp")
    log.log("start AI")
    log.now += 90_000
    log.log("drawn")
  }

  log.draw(1, [("AI", 20)])
  monitor = watch(log)
  expect cause_counts(monitor) == ["AI 1"] and monitor.usual_duration() == 10_000
  expect monitor.broken_count == 150 and monitor.latest_broken.size == 100
  expect monitor.latest_broken[0].number == 180
}

test "jobs that each run in most frames can stutter by running together, though none grew" {
  var log = Playtest {}
  for _ in 0..20 {
    log.draw(1, [("a", 20), ("b", 21)])
    log.draw(1, [("b", 21), ("c", 21)])
    log.draw(1, [("a", 20), ("c", 21)])
  }

  log.draw(1, [("a", 20), ("b", 21), ("c", 21)])
  expect cause_counts(watch(log)) == ["b 1"]
}

test "the longest possible frames can be added up" {
  var log = Playtest {}
  for _ in 0..200 {
    log.text.add("0 frame camp\n0 drawn\n".repeat(2) + "0 frame camp\n{Micros.largest()} drawn\n")
  }

  expect watch(log).stutter_count() == 200
}

test "the timeline marks broken frames, and stutters that were judged late" {
  var log = Playtest {}
  log.log("drawn")
  log.draw(1, [("Load", 200)])
  log.draw(29, [("AI", 10)])
  bars = watch(log).timeline.bars(31, 1, none)
  expect bars[0].has_broken and bars[1].longest == 200_000
  expect bars[1].cause == 0 and bars.count(bar => bar.cause is not none) == 1
}

test "a hitch that begins in an area that's still being learned keeps its beat" {
  var log = Playtest {}
  for _ in 0..6 {
    log.draw(85, [("AI", 10)], "camp")
    log.draw(5, [("AI", 10)], "tent")
    log.draw(1, [("Load", 50)], "tent")
    log.draw(1, [("Load", 50)], "camp")
  }

  expect watch(log).causes[0].rhythm.beat() == 1_000_000
}
