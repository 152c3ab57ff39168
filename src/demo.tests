import ./monitor { Monitor }
import ./wording

test "the monitor finds just the faults that the game has" {
  var game = Game.new(each(1, 2, 3)), watcher = Monitor.new()
  while game.now < 90_000_000 {
    for line in game.play_frame().lines() { watcher.add_line(line) }
  }

  found = watcher.causes.map(cause => "{wording.path(cause.path)}: {wording.beat(cause) else "-"}")
  expect found.sorted() == [
    "Autosave: every 10.0 s",
    "Render > Load texture: -",
    "Update > AI > Rebuild paths > Carve tent: every 3.0 s",
  ]
  expect watcher.broken_count > 0
  expect watcher.latest_broken.all(broken => broken.flaw == :never_ended("AI"))
}
