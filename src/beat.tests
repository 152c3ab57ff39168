import random
import ./samples { Cost }
import ./screen { Screen }

// Returns the beat of separate hitches, given their starts in each epoch. All are in milliseconds.
fn beat_across(epochs: [List<Int>]) -> Int? {
  var rhythm = Rhythm.new(), frame_number = 0
  for epoch, starts_ms in epochs {
    for ms in starts_ms {
      rhythm.add(frame_number, ms * 1000, epoch)
      frame_number += 10
    }
  }

  rhythm.beat().map(period => period / 1000)
}

fn beat_of(take starts_ms: List<Int>) -> Int? { beat_across([starts_ms]) }

test "it takes five hitches to make a beat" {
  expect beat_of([]) is none and beat_of([0]) is none and beat_of([0, 3000, 6000, 9000]) is none
  expect beat_of([0, 3000, 6000, 9000, 12000]) == 3000
}

test "a gap may be off by a tenth of the beat" {
  expect beat_of([0, 1000, 2100, 3100, 4000]) == 1000
  expect beat_of([0, 1000, 2101, 3101, 4001]) is none
}

test "a beat survives a skipped turn and a trip away from the camp" {
  expect beat_of([0, 1000, 3000, 4000, 5000, 47_500, 48_500]) == 1000
}

test "a gap may skip two turns, but not three" {
  expect beat_of([0, 1000, 2000, 3000, 6000]) == 1000
  expect beat_of([0, 1000, 2000, 3000, 7000]) is none
}

test "a beat that's skipped more often than not is missed" {
  (saves, beat) =
    each(([3, 6, 12, 18, 21, 27, 33], "-"), ([3, 6, 9, 15, 18, 21, 27], "every 3.0 s"))
  var screen = Screen.with_empty_log()
  screen.log.play_from_zero(40, saves)
  screen.log.draw(7, [("Render", 20)])
  text = screen.press("")
  expect text.contains("2,000 frames 7 stutters")
  expect text.contains("A Save 7 40.0 ms 140.0 ms {beat} │")
}

test "three quarters of the gaps have to keep the beat" {
  expect beat_of([0, 1500, 3000, 4000, 5000, 6000, 7000, 8000, 9000]) == 1000
  expect beat_of([0, 1500, 3000, 4000, 5000, 6000, 7000, 8000]) is none
}

// Returns the beat of hitches with these gaps between them.
fn beat_of_gaps(gaps_ms: [Int]) -> Int? {
  beat_of(List.filled_by(gaps_ms.size + 1, at => gaps_ms[..at].sum()))
}

test "just the last 32 hitches count" {
  // The 31st gap from the end tips the balance, and the 32nd doesn't.
  expect beat_of_gaps([1000] + List.filled(7, 1500) + List.filled(23, 1000)) == 1000
  expect beat_of_gaps([1000] + List.filled(8, 1500) + List.filled(23, 1000)) is none
}

test "a beat survives a restart of the game's clock" {
  expect beat_across([[5000, 7000, 9000], [300, 2300, 4300]]) == 2000
}

test "two hitches after each restart of the game aren't a beat" {
  expect beat_across([[1000, 6000], [1000, 6000], [1000, 6000], [1000, 6000]]) is none
}

test "a gap across a restart keeps no beat, even if the times line up" {
  expect beat_across([[0, 3000, 6000], [9000, 12000]]) is none
}

test "hitches at one instant have no beat" { expect beat_of([5, 5, 5, 5, 5, 5]) is none }

test "slow frames in a row are one hitch" {
  var rhythm = Rhythm.new()
  for turn in 0..5 {
    expect rhythm.beat() is none
    for at in 0..50 {
      rhythm.add(turn * 200 + at, turn * 4_000_000 + at * 40_000, epoch: 0)
    }
  }

  expect rhythm.beat() == 4_000_000
}

test "slow frames up to three apart are one jerk, which has a beat" {
  (slow, row) = each(
    ([50, 52][..], "Paths 20 50.0 ms 600.0 ms every 3.0 s"),
    ([50, 53, 56][..], "Paths 30 50.0 ms 900.0 ms every 3.0 s"),
    ([50, 54][..], "Paths 20 50.0 ms 600.0 ms -"),
  )
  var screen = Screen.with_empty_log()
  for number in 1..=1470 {
    var costs: List<Cost> = [("Render", 20)]
    if slow.has(number % 147) { costs.push(("Paths", 30)) }
    screen.log.draw(1, costs)
  }

  text = screen.press("")
  expect text.contains(row) and not text.contains("Runs in")
}

test "stutters can be added out of order" {
  var rhythm = Rhythm.new()
  for second in [3, 1, 4, 0, 2] { rhythm.add(second * 60, second * 1_000_000, epoch: 0) }
  expect rhythm.beat() == 1_000_000
}

test "slow frames in a row are one hitch, in whatever order they're judged" {
  order = each([0, 1, 2], [0, 2, 1], [1, 0, 2], [1, 2, 0], [2, 0, 1], [2, 1, 0])
  var rhythm = Rhythm.new()
  for at in order {
    for turn in 0..5 {
      rhythm.add(turn * 200 + at, turn * 4_000_000 + at * 40_000, epoch: 0)
    }
  }

  expect rhythm.beat() == 4_000_000
}

test "a stutter that's judged late may fall inside a hitch" {
  var rhythm = Rhythm.new()
  for number in [50, 53, 51] { rhythm.add(number, number * 1000, epoch: 0) }
  expect rhythm.hitches == [Hitch { epoch: 0, start: 50_000, first_frame: 50, last_frame: 53 }]
}

test "a cause that never pauses is one long hitch, with no beat" {
  apart = each(1..=4)
  var rhythm = Rhythm.new()
  for turn in 0..100 { rhythm.add(turn * apart, turn * 100_000, epoch: 0) }
  expect rhythm.beat() == if apart <= 3 { none } else { 100_000 }
}

test "older hitches count again when late frames join the newer ones into one" {
  var rhythm = Rhythm.new()
  for turn in 0..4 { rhythm.add(turn * 200, turn * 4_000_000, epoch: 0) }
  for first in [0, 2] {
    for at in first..160 by 4 { rhythm.add(800 + at, 16_000_000 + at * 40_000, epoch: 0) }
  }

  expect rhythm.beat() == 4_000_000
}

test "an old beat gives way to a new one" {
  earlier = List.filled_by(200, at => at * 700)
  expect beat_of(earlier + List.filled_by(32, at => 200_000 + at * 5000)) == 5000
}

test "hitches at random times are seldom called regular" {
  count = each(5, 6, 10, 30)
  var rng = random.new(1), mistakes = 0
  for _ in 0..500 {
    if beat_of(List.filled_by(count, _ => rng.below(600_000)).sorted()) is not none {
      mistakes += 1
    }
  }

  expect mistakes <= 10
}
