// Compares the whole monitor with the plain model, on logs of made-up playtests.
import random
import ./app { App }
import ./baseline { Threshold }
import ./cause { Cause }
import ./model { Cost, Example, Finding, Played, Unjudged }
import ./monitor { Monitor }
import ./report
import ./samples { Playtest }
import ./stutter { Stutter }
import ./unjudged { UnjudgedArea }
import ./waits { Waits }

const areas = ["camp", "forest", "cave"]

// One name is used at several paths, and inside itself. "" is time that no work covers.
const paths = ["", "/AI", "/AI/Sort", "/AI/AI", "/Render/Sort", "/Sort"]

const refresh_ms = 12

// Render takes no time of its own, and no work is named "(frame)".
const wait_choices: List<List<Text>> = [
  ["Vsync"],
  ["Vsync", "Sort"],
  ["AI", "Vsync"],
  ["Sort", "AI"],
  ["Render", "(frame)"],
]

type Damage =
  | lost_frame_line
  | lost_drawn_line
  | lost_start
  | lost_end
  | crossed_ends
  | time_goes_back
  | unreadable_line

// A game that writes a log, and remembers what it meant by it.
type Game {
  rng: random.Rng,
  has_vsync: Bool,
  log: Playtest = Playtest {},
  played: List<Played> = [],
}

// Plays a stretch in which one piece of work hitches every so many frames.
fn Game.play_scene(edit self) {
  home = @rng.below(2)
  culprit = paths[@rng.below(paths.size)]
  period = 2 + @rng.below(8)
  hitch_frames = [1, 1, 2, 3][@rng.below(4)]
  away_odds = [2, 6, 50][@rng.below(3)]
  running_quarters = [1, 2, 3, 3][@rng.below(4)]
  if @rng.below(4) == 0 { @log.now = 0 }  // The game restarts.

  for at in 0..20 + @rng.below(160) {
    area = if @rng.below(away_odds) == 0 { @rng.below(areas.size) } else { home }
    var costs = @ordinary_costs(area, culprit, running_quarters)
    if at % period < hitch_frames { costs.push((culprit, 8 + @rng.below(30))) }
    @rng.shuffle(edit costs)
    if @has_vsync {
      costs.push(("/Vsync", refresh_ms - costs.sum(((_, ms)) => ms) % refresh_ms))
    }

    @draw(areas[area], costs, Damage.all.get(@rng.below(100)))
  }
}

// Whole milliseconds make ties common, and frames that are exactly at the threshold.
// The culprit runs in so many quarters of the frames, and other work in three.
fn Game.ordinary_costs(edit self, area: Int, culprit: Str, quarters: Int) -> List<(Text, Int)> {
  var costs = List<(Text, Int)>()
  for path in paths {
    odds = if path == culprit { quarters } else { 3 }
    if @rng.below(4) < odds { costs.push((path, 1 + area + @rng.below(2))) }
  }

  costs
}

fn Game.draw(edit self, area: Str, costs: [(Text, Int)], damage: Damage?) {
  // Frames begin at nearly even times, so that hitches can keep a beat.
  @log.now = (@log.now + 1).round_up(100_000) + @rng.below(4) * 10_000
  start = @log.now
  var own = Map<Text, Int>()
  own[""] = 0
  if damage != :lost_frame_line { @log.log("frame {area}") }
  for (path, ms) in costs { @run(path, ms, edit own) }

  match damage {
    some(:lost_start) => @log.log("end AI")
    some(:lost_end) => @log.log("start AI")
    some(:crossed_ends) => for words in ["start a", "start b", "end a", "end b"] { @log.log(words) }
    some(:time_goes_back) => @log.text.add("{@log.now} start a\n{@log.now - 1} end a\n")
    some(:unreadable_line) => @log.log("sta")
    some(:lost_frame_line | :lost_drawn_line) | none => {}
  }

  if damage != :lost_drawn_line { @log.log("drawn") }
  @played.push(Played { number: @played.size + 1, area, start, own, is_whole: damage is none })

  // Only the next `frame` line shows that this frame was never drawn.
  if damage == :lost_drawn_line { @draw(area, costs, none) }
}

fn Game.run(edit self, path: Str, ms: Int, edit own: Map<Text, Int>) {
  names = path.split('/').list()
  var reached = ""
  for name in names[1..] {
    @log.log("start {name}")
    reached.add("/{name}")
    _ = own.get_or_insert(reached, 0)
  }

  @log.now += ms * 1000
  own[path] += ms * 1000
  for _, name in reverse names[1..] { @log.log("end {name}") }
}

fn spelled(names: [Text]) -> Text { names.map(name => "/{name}").join("") }

fn example_of(cause: Cause, found: Stutter) -> Example {
  (_, remark) = report.text("game.log", cause, found).cut_text("Runs in ")
  Example {
    number: found.number(),
    area: found.frame.heading.area,
    start: found.frame.heading.start,
    duration: found.frame.duration,
    usual_duration: found.usual.duration,
    busy: found.waits.busy_time(found.frame),
    usual_busy: found.usual.busy,
    ordinary_frames: found.usual.frame_count,
    costs: List.filled_by(found.frame.work.size, at => Cost {
      path: spelled(found.frame.path(at)),
      own: found.frame.work[at].own,
      usual: found.usual.own[at],
    }),
    is_excused: found.are_waits_excused,
    blamed: spelled(found.blamed_path()),
    remark: remark.map(rest => "Runs in {rest.cut('\n').0}"),
  }
}

fn findings_of(watcher: Monitor) -> List<Finding> {
  watcher.causes.map(cause => Finding {
    path: spelled(cause.path),
    count: cause.count,
    lost: cause.lost.micros(),
    areas: cause.areas,
    worst: cause.worst.examples.map(found => example_of(cause, found)),
    beat: cause.rhythm.beat().map(period => Int(period)),
  })
}

fn unjudged_of(area: UnjudgedArea) -> Unjudged {
  UnjudgedArea { name, frame_count, longest, longest_number } = area
  Unjudged { area: name, count: frame_count, longest, longest_number }
}

// Returns the stutters and the causes that the monitor and the model agree on.
fn check_playtest(
  seed: u64,
  percent: Int,
  extra: Duration,
  waits: [Text] = [],
  has_vsync: Bool = false,
) -> (List<Example>, List<Finding>) {
  var game = Game { rng: random.new(seed), has_vsync }
  var watcher = Monitor.new(Threshold { percent, extra }, Waits.new(waits))
  for _ in 0..=game.rng.below(5) { game.play_scene() }
  game.log.send_to(edit watcher)

  stutters = model.stutters(game.played, percent, extra.micros(), waits)
  (found, expected) = (findings_of(watcher), model.findings(stutters, game.played))
  expect found.map(cause => cause.path) == expected.map(cause => cause.path)
  for id, cause in found { expect cause == expected[id] }
  expect watcher.stutter_count() == stutters.size

  latest = watcher.latest_stutter.map(each => {
    (found[each.cause].path, example_of(watcher.causes[each.cause], each.found))
  })

  expect latest == model.latest_of(stutters).map(each => (each.blamed, each))

  broken = game.played.filter(each => not each.is_whole).map(each => each.number)
  expect watcher.broken_count == broken.size
  expect watcher.latest_broken.map(each => Int(each.number)) == broken.last_items(100).reversed()

  too_new = model.unjudged(game.played)
  expect watcher.areas.unjudged_count == too_new.sum(area => area.count)
  expect unjudged.list(watcher.areas).map(unjudged_of) == too_new

  // The graph shows the verdict on every frame, and not just on the worst.
  blamed = Map.of(stutters, each => (each.number, each.blamed))
  bars = watcher.timeline.bars(game.played.size + 1, 1, none)
  expect bars.size == game.played.size
  for at, each in game.played {
    expect bars[at].has_broken == not each.is_whole
    expect bars[at].longest == if each.is_whole { each.duration() } else { 0 }
    expect bars[at].busiest == if each.is_whole { each.busy(waits) } else { 0 }
    expect bars[at].cause.map(id => found[id].path) == blamed.get(each.number)
  }

  (stutters, expected)
}

test "the monitor agrees with the model" (seed: u64, percent: u8, extra_ms: u8) {
  _ = check_playtest(seed, 1 + Int(percent) % 150, Int(extra_ms) % 16 * 1ms)
}

test "the monitor agrees with the model about waits" (seed: u64, percent: u8, choice: u8) {
  waits = wait_choices[choice % wait_choices.size]
  _ = check_playtest(seed, 1 + Int(percent) % 150, 4ms, waits, has_vsync: true)
}

test "the made-up playtests have waits that are blamed, and waits that are spared" {
  var blamed = 0, spared = 0
  for seed in 0..8 {
    (named, _) = check_playtest(u64(seed), 50, 4ms, ["Vsync"], has_vsync: true)
    (unnamed, _) = check_playtest(u64(seed), 50, 4ms, has_vsync: true)
    expect named.map(each => each.number) == unnamed.map(each => each.number)
    for at, each in named {
      if each.blamed == "/Vsync" { blamed += 1 }
      if each.blamed != unnamed[at].blamed { spared += 1 }
    }
  }

  expect blamed > 0 and spared > 0
}

test "the made-up playtests reach the hard cases" {
  var reached = Set<Text>()
  for seed in 0..8 {
    (stutters, causes) = check_playtest(u64(seed), 50, 4ms)
    for cause in causes {
      blamed = stutters.filter(each => each.blamed == cause.path)
      hitches = model.hitch_starts(blamed).size
      if hitches > 5 {
        reached.add(if cause.beat is none { "no beat" } else { "a beat" })
      }

      if hitches > 32 { reached.add("old hitches") }
      if hitches < cause.count { reached.add("a long hitch") }
      if cause.worst.any(each => each.remark is not none) { reached.add("a remark") }
      if cause.areas.size == 3 { reached.add("every area") }
      for at, late in blamed {
        distances = blamed[..at].map(each => each.number - late.number)
        if distances.has(1) { reached.add("a late join") }
        if distances.filter(distance => distance > 0).min() == 3 {
          reached.add("a late join over a pause")
        }
      }
    }
  }

  expect reached.keys().sorted() == [
    "a beat",
    "a late join",
    "a late join over a pause",
    "a long hitch",
    "a remark",
    "every area",
    "no beat",
    "old hitches",
  ]
}

// Frames begin every 100 ms, and two in each ten are slow, but a few begin at other times. Returns
// whether the monitor and the model found a beat.
fn check_unsteady_clock(seed: u64) -> Bool {
  var rng = random.new(seed), log = Playtest {}, watcher = Monitor.new(), played = List<Played>()
  for number in 1..=65 {
    (is_odd, is_slow) = (rng.below(16) == 0, number >= 10 and number % 10 < 2)
    shift = if is_odd { [-9_000_000, -100_001, -100_000, 100_001][rng.below(4)] } else { 0 }
    area = if is_odd and rng.below(2) == 0 { "cave" } else { "camp" }
    is_whole = not is_odd or rng.below(3) > 0
    (start, ms) = (9_000_000 + number * 100_000 + shift, if is_slow { 50 } else { 10 })
    own: Map<Text, Int> = Map.of_pairs([("", 0), ("/AI", ms * 1000)])
    played.push(Played { number, area, start, own, is_whole })

    log.now = start
    if is_whole {
      log.draw(1, [("AI", ms)], area)
    } else {
      for words in ["frame {area}", "end AI", "drawn"] { log.log(words) }
    }

    if rng.below(10) == 0 { watcher.restart_log() }
    log.send_to(edit watcher)
  }

  expected = model.findings(model.stutters(played, 40, 4000, []), played)
  expect findings_of(watcher) == expected
  expected[0].beat is not none
}

test "the monitor agrees with the model about beats, wherever the clock goes back" (seed: u64) {
  _ = check_unsteady_clock(seed)
}

test "some of the unsteady clocks leave a beat, and some don't" {
  expect 10 <= List.filled_by(50, seed => check_unsteady_clock(u64(seed))).count(has => has) <= 40
}

// All that naming waits has to leave alone.
fn verdicts_of(watcher: Monitor) -> (List<(Bool, Bool)>, List<UnjudgedArea>, Int) {
  bars = watcher.timeline.bars(watcher.timeline.frame_count, 1, none)
  lost = watcher.causes.sum(cause => cause.lost.micros())
  (bars.map(bar => (bar.cause is not none, bar.has_broken)), unjudged.list(watcher.areas), lost)
}

test "naming waits changes no frame's verdict, nor the time lost" (seed: u64, choice: u8) {
  var game = Game { rng: random.new(seed), has_vsync: true }
  for _ in 0..3 { game.play_scene() }

  waits = Waits.new(wait_choices[choice % wait_choices.size])
  var named = Monitor.new(waits: waits), unnamed = Monitor.new()
  for line in game.log.text.lines() {
    named.add_line(line)
    unnamed.add_line(line)
  }

  expect verdicts_of(named) == verdicts_of(unnamed)
}

// Jumps to the latest stutter after each scene. Returns which of the hard cases that met.
fn check_jumps(seed: u64) -> Set<Text> {
  var game = Game { rng: random.new(seed), has_vsync: false }
  var state = App.new("game.log", "bugs", Monitor.new()), reached = Set<Text>()
  for _ in 0..3 {
    game.play_scene()
    state.read_log((edit watcher) => {
      game.log.send_to(edit watcher)
      :following
    })

    state.choose_latest()
    stutters = model.stutters(game.played, 40, 4000, [])
    findings = model.findings(stutters, game.played)
    expect findings_of(state.monitor) == findings
    expect (state.shown() is none) == stutters.is_empty()

    latest = model.latest_of(stutters) else continue
    cause = findings.first_where(each => each.path == latest.blamed) else panic("it has a cause")
    expect_steps_back(edit state, cause.worst, latest)
    if stutters.last() != latest { reached.add("judged out of order") }
    reached.add(if cause.worst.has(latest) { "among the worst" } else { "too mild to keep" })
  }

  reached
}

// Expects `latest` to be shown, and each of the worse examples to come before it.
fn expect_steps_back(edit state: App, take examples: List<Example>, latest: Example) {
  examples.push_unique(latest)
  place = examples.find(latest) else panic("it was just added")
  for rank in reverse 0..=place {
    shown = state.shown() else panic("there's a stutter")
    expect example_of(state.monitor.causes[shown.cause], shown.example) == examples[rank]
    expect state.rank_of(shown) == rank and state.example_count(shown) == examples.size
    state.step_example(-1)
  }
}

test "a jump shows the model's latest stutter, in its place among the worst" (seed: u64) {
  _ = check_jumps(seed)
}

test "the jumps reach the hard cases" {
  var reached = Set<Text>()
  for seed in 0..8 { reached.add_all(check_jumps(u64(seed))) }
  expect reached.keys().sorted() == ["among the worst", "judged out of order", "too mild to keep"]
}
