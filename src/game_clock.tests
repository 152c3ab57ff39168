// What comes of the game's clock going back.
import ./samples { Playtest, cause_counts, watch }
import ./wording

// A run of the game from time 0, in which the first frame from each of `save_seconds` also saves.
fn Playtest.run(edit self, seconds: Int, save_seconds: [Int]) {
  @now = 0
  for second in save_seconds {
    while @now < second * 1_000_000 { @draw(1, [("Render", 20)]) }
    @draw(1, [("Render", 20), ("Save", 20)])
  }

  while @now < seconds * 1_000_000 { @draw(1, [("Render", 20)]) }
}

test "hitches in separate runs of the game have no beat, though their times line up" {
  var log = Playtest {}
  for second in [10, 20, 30, 40, 50] { log.run(60, [second]) }
  monitor = watch(log)
  expect cause_counts(monitor) == ["Save 5"] and monitor.causes[0].lost == 100ms
  expect wording.beat(monitor.causes[0]) is none
}

test "a gap with a restart in it isn't one of the four that make a beat" {
  (saves, beat) = each<(List<Int>, Text?)>(([3, 6, 9], none), ([3, 6, 9, 12], "every 3.0 s"))
  var log = Playtest {}
  log.run(20, saves)
  log.run(20, [3 * saves.size + 3, 3 * saves.size + 6])
  expect wording.beat(watch(log).causes[0]) == beat
}
