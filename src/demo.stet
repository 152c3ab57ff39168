// A made-up survival game, for trying the monitor without a real one. The player walks between a
// forest and a growing camp, where paths are rebuilt every 3 seconds. The game also saves every 10
// seconds, loads a texture now and then, and sometimes forgets to log an end.
import random
import ./event { Micros }

// One frame at 60 a second.
const frame_budget = 16_667

pub type Game {
  pub readonly now: Micros = 0,
  rng: random.Rng,
  last_start: Micros = 0,
  next_save: Micros = 4_500_000,
  lines: Text = "",
}

pub fn Game.new(seed: u64) -> Game { Game { rng: random.new(seed) } }

// Plays one frame, and returns its lines of the log.
pub fn Game.play_frame(edit self) -> Text {
  start = @now
  second = start / 1_000_000
  is_new_second = second != @last_start / 1_000_000
  @last_start = start
  is_in_camp = second % 60 >= 15
  tents = if is_in_camp { min(4 + second / 5, 20) } else { 0 }

  @log(if is_in_camp { "frame camp" } else { "frame forest" })
  @work("Input", 200)
  @update(tents, rebuilds_paths: is_in_camp and is_new_second and second % 3 == 0)
  @render(tents)
  if @is_time_to_save(start) { @work("Autosave", 22_000) }
  @log("start Wait for display")
  @now = max(@now, start + frame_budget)
  @log("end Wait for display")
  @log("drawn")
  replace(edit @lines, "")
}

fn Game.is_time_to_save(edit self, now: Micros) -> Bool {
  if now < @next_save { return false }
  @next_save += 10_000_000
  true
}

fn Game.update(edit self, tents: Int, rebuilds_paths: Bool) {
  @log("start Update")
  @work("Physics", 1500)
  @log("start AI")
  @work("Animals", 900)
  if rebuilds_paths {
    @log("start Rebuild paths")
    @now += 400
    for _ in 0..tents { @work("Carve tent", 2600) }
    @log("end Rebuild paths")
  }

  if @rng.below(900) > 0 { @log("end AI") }
  @log("end Update")
}

fn Game.render(edit self, tents: Int) {
  @log("start Render")
  @work("Terrain", 6000)
  for _ in 0..tents { @work("Tent", 150) }
  if @rng.below(500) == 0 { @work("Load texture", 20_000 + @rng.below(15_000)) }
  @log("end Render")
}

// The work takes within a tenth of `cost` microseconds.
fn Game.work(edit self, name: Str, cost: Int) {
  @log("start {name}")
  @now += cost * @rng.between(90, 110) / 100
  @log("end {name}")
}

fn Game.log(edit self, words: Str) { @lines.add("{@now} {words}\n") }
