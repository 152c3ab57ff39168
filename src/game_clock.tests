// What comes of the game's clock going back.
import ./samples { Playtest, cause_counts, watch }
import ./wording

test "hitches with restarts between them have no beat, though their times line up" {
  var log = Playtest {}
  for second in [10, 20, 30, 40, 50] { log.play_from_zero(60, [second]) }
  monitor = watch(log)
  expect cause_counts(monitor) == ["Save 5"] and monitor.causes[0].lost == 100ms
  expect wording.beat(monitor.causes[0]) is none
}

test "a gap with a restart in it isn't one of the four that make a beat" {
  (saves, beat) = each<(List<Int>, Text?)>(([3, 6, 9], none), ([3, 6, 9, 12], "every 3.0 s"))
  var log = Playtest {}
  log.play_from_zero(20, saves)
  log.play_from_zero(20, [3 * saves.size + 3, 3 * saves.size + 6])
  expect wording.beat(watch(log).causes[0]) == beat
}
