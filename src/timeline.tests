fn timeline_of(durations: [Micros]) -> Timeline {
  var timeline = Timeline.new()
  for duration in durations { timeline.add_whole(duration, 0) }
  timeline
}

type Zoom = Int where 1 <= it <= 9

test "each bar is the longest of its frames" (durations: List<Micros>, count: u8, zoom: Zoom) {
  expected = durations.chunks(zoom).map(chunk => chunk.max() else panic("no chunk is empty"))
  expect timeline_of(durations).bars(count, zoom, none).map(bar => bar.longest)
    == expected.last_items(count)
}

test "a busy bar is the busiest of its whole frames, even if another is longer" {
  var timeline = Timeline.new()
  timeline.add_whole(16, 15)
  timeline.add_whole(90, 13)
  timeline.add_broken()
  expect timeline.bars(1, 4, none) == [Bar { longest: 90, busiest: 15, has_broken: true }]
}

test "a bar shows the preferred cause, or else that of its longest stutter" {
  var timeline = timeline_of([40, 90, 50])
  timeline.add_broken()
  for number in 1..=3 { timeline.mark_stutter(number, number + 10) }
  expect timeline.bars(5, 4, each(none, 7)) == [Bar { longest: 90, cause: 12, has_broken: true }]
  expect timeline.bars(5, 4, 11) == [Bar { longest: 90, cause: 11, has_broken: true }]
}

test "a bar shows a broken frame that whole ones follow" {
  var timeline = timeline_of([40])
  timeline.add_broken()
  timeline.add_whole(50, 0)
  expect timeline.bars(1, 4, none) == [Bar { longest: 50, has_broken: true }]
}

test "the oldest frames are forgotten" {
  var timeline = timeline_of(List.filled_by(65_536 + 3, at => at + 1))
  timeline.mark_stutter(3, 1)
  timeline.mark_stutter(4, 2)
  expect timeline.bars(100_000, 1, none)[0] == Bar { longest: 4, cause: 2 }
  expect timeline.bars(100_000, 2, none)[0] == Bar { longest: 6 }
}
