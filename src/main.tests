// These tests run the real main on a fake terminal. Time is simulated, so waiting takes no time.
import io
import random
import sockets { FakeSignals }
import system { FakeDisk, FakeEnv, FakeLog, FakeStdin, FakeStdout }
import tasks
import unix { FakeTerminal }
import extra/tui
import ./samples { Playtest }

with Env = FakeEnv { vars: Map(), arguments: ["game.log"] },
  Fs, Disk, FileInfo, FileControl = FakeDisk.new(),
  Log = FakeLog.new(),
  Signals = FakeSignals.new(),
  Stdin = FakeStdin { input: [], stays_open: true },
  Stdout, Console = FakeStdout.new(),
  Terminal = FakeTerminal.new()

// Frame 41 takes 30 ms, and the others 10 ms.
fn short_log() -> Text {
  var log = Playtest {}
  log.draw(40, [("Campfire", 10)])
  log.draw(1, [("Campfire", 30)])
  log.text
}

// Returns what the terminal shows after this wait.
fn screen_soon(wait: Duration = 1s) -> Text {
  _ = tasks.sleep(wait)
  var pane = tui.Pane.new(80, 24, 0)
  _ = pane.push(Stdout.out)
  pane.frame(0).text()
}

// A terminal that takes no output between two times.
type Stalled { from: MonotonicTime, until: MonotonicTime }

Stalled is Stdout {
  forward write, flush

  fn write_unbuffered(self, data: [u8], more_ms: Int) -> Stdout.write_unbuffered {
    now = Clock.monotonic()
    if @from <= now < @until and tasks.sleep(@until - now) is not :woke { return :canceled }
    Stdout.write_unbuffered(data, more_ms)
  }
}

// Runs `script` beside main, which then has to quit cleanly.
fn while_running(stall_at: Duration = 0s, stall_for: Duration = 0s, script: concurrent fn()) {
  run_as_written()  // If the q were lost, the program would rightly keep running.
  Stdin.after(5s, "q")
  from = Clock.monotonic() + stall_at
  (exit_code, _) =
    tasks.all(() => with Stdout = Stalled { from, until: from + stall_for } { main() }, script)
  expect exit_code == 0 and Terminal.mode is :normal
}

test "it waits for the log, and follows it while the game writes" {
  while_running(() => {
    expect screen_soon().contains("waiting for the log")
    Fs.write_file("game.log", short_log().first_bytes(1000))
    expect screen_soon().contains("0 stutters  14 unjudged  following")
    Fs.write_file("game.log", short_log())
    expect screen_soon().contains("Campfire")
  })
}

test "the options say how slow a stutter is" {
  (option, expected) = each(
    ("--percent=200", "1 stutter"),
    ("--percent=201", "0 stutters"),
    ("--extra=20ms", "1 stutter"),
    ("--extra=21ms", "0 stutters"),
  )
  Env.arguments.push(option)
  Fs.write_file("game.log", short_log())
  while_running(() => { expect screen_soon().contains(expected) })
}

test "it says why the log can't be read, and keeps trying" {
  Fs.write_file("game.log/inside", "")
  while_running(() => {
    expect screen_soon().contains("Can't read the log: it's a folder")
    io.rename("game.log", "aside")
    Fs.write_file("game.log", short_log())
    expect screen_soon().contains("1 stutter  following")
  })
}

test "--reports says where a stutter is saved" {
  Env.arguments.push("--reports=bugs")
  Fs.write_file("game.log", short_log())
  Stdin.after(800ms, "s")
  while_running(() => { expect screen_soon().contains("Saved bugs/frame-41.txt") })
  expect io.read_text("bugs/frame-41.txt").contains("Campfire")
}

test "s doesn't save a stutter that took over the screen just as it was pressed" {
  Fs.write_file("game.log", short_log())
  Stdin.after(1100ms, "s")
  while_running(() => {
    expect screen_soon().contains("Frame 41")
    Fs.write_file("game.log", short_log() + "0 frame camp\n90000 drawn\n")
    expect screen_soon().contains("Not saved") and not io.exists("stutters/frame-42.txt")

    // The second press saves what the user has now seen, whatever has arrived since.
    io.append_lines("game.log", "0 frame camp\n99000 drawn\n")
    Stdin.after(100ms, "s")
    expect screen_soon().contains("Saved stutters/frame-42.txt")
  })
}

// Returns the number of the first frame that a screen or a report names.
fn frame_named(text: Str) -> Int? {
  (_, rest) = text.cut_text("Frame ")
  (try rest).cut(' ').0.to_int()
}

test "what's saved is what the user was looking at" (arrivals: [u8; 12], has_chosen: Bool) {
  Fs.write_file("game.log", short_log())
  if has_chosen { Stdin.after(500ms, "\r") }
  while_running(() => {
    // The user glances at the screen every tenth of a second, and takes three to react.
    var seen: List<Int?> = [frame_named(screen_soon())], log = Playtest { text: short_log() }
    for arrival in arrivals {
      if arrival % 3 == 1 { log.draw(1, [("Job {arrival % 2}", 20 + Int(arrival))]) }
      Fs.write_file("game.log", log.text)
      seen.push(frame_named(screen_soon(100ms)))
    }

    Stdin.after(1ms, "s")
    is_saved = screen_soon().contains("Saved")
    expect io.exists("stutters") == is_saved
    if Set.of(seen.last_items(8)).size == 1 { expect is_saved }
    if is_saved {
      [name] = io.list_names("stutters") else panic("one key saves one report")
      saved = frame_named(io.read_text("stutters/{name}"))
      expect seen.last_items(4) == List.filled(4, saved)
    }
  })
}

test "s doesn't save a stutter that arrived while the terminal was stalled" {
  var log = Playtest.with_two_causes()
  Fs.write_file("game.log", log.text)
  log.draw(1, [("Render", 16)])
  with_201 = log.text
  log.draw(1, [("Render", 16), ("Paths", 90)])

  Stdin.after(each(1200ms, 4190ms), each("s", "ss", "ls", "\rs"))
  while_running(stall_at: 1s, stall_for: 3200ms, () => {
    expect screen_soon().contains("Frame 50 ")
    Fs.write_file("game.log", with_201)
    expect screen_soon(1200ms).contains("200 frames")
    Fs.write_file("game.log", log.text)
    expect screen_soon(2200ms).contains("Not saved") and not io.exists("stutters")

    Stdin.after(400ms, "s")
    expect screen_soon(500ms).contains("Saved stutters/frame-202.txt")
  })
}

test "a stall doesn't use up the time to react to a stutter that had just appeared" {
  Fs.write_file("game.log", short_log())
  (pressed, expected) =
    each((3100ms, "only just appeared"), (3500ms, "Saved stutters/frame-42.txt"))
  Stdin.after(pressed, "s")
  while_running(stall_at: 1200ms, stall_for: 1800ms, () => {
    expect screen_soon().contains("Frame 41")
    io.append_lines("game.log", "0 frame camp\n90000 drawn\n")
    expect screen_soon(200ms).contains("Frame 42")
    io.append_lines("game.log", "0 frame camp\n10000 drawn\n")
    expect screen_soon(3s).contains(expected)
  })
}

// Each of these chooses a stutter, or goes back to the costliest.
const choosing_keys = ["", "s", "l", "\r", "\x1b[C", "\x1b[B", "l\x1b"]

test "however the terminal stalls, only what it showed is saved" (seed: u64) {
  // These times are in tenths of a second. In each, the game draws a frame and the user glances.
  var rng = random.new(seed)
  from = rng.below(14)
  until = from + rng.below(16)
  pressed = max(until + rng.between(-8, 4), 0)
  costs = List.filled_by(30, at => if rng.below(6) == 0 { 20 + rng.below(1 + 9 * at) } else { 10 })
  is_frozen = from + 2 <= pressed < until
  first_keys = if is_frozen { choosing_keys[rng.below(choosing_keys.size)] } else { "" }
  Stdin.after(1070ms + pressed * 100ms, "{first_keys}s")
  Fs.write_file("game.log", short_log())
  while_running(stall_at: 1s + from * 100ms, stall_for: (until - from) * 100ms, () => {
    var seen: List<Int?> = [frame_named(screen_soon())], log = Playtest { text: short_log() }
    for ms in costs {
      log.draw(1, [("Job {ms % 2}", ms)])
      Fs.write_file("game.log", log.text)
      seen.push(frame_named(screen_soon(100ms)))
    }

    is_refused = screen_soon(500ms).contains("Not saved")
    expect io.exists("stutters") == not is_refused
    if Set.of(seen + [frame_named(screen_soon(0s))]).size == 1 { expect not is_refused }
    if not io.exists("stutters") { return }

    // Glances at a frozen screen don't count toward the time to react.
    live = List.filled_by(pressed + 1, at => at).filter(at => not (from < at <= until))
    for name in io.list_names("stutters") {
      saved = frame_named(io.read_text("stutters/{name}"))
      expect saved == seen[pressed]
      if first_keys == "" { expect live.last_items(3).all(at => seen[at] == saved) }
    }
  })
}

test "--demo needs no log" {
  Env.arguments = ["--demo"]
  while_running(() => { expect screen_soon().contains("every 3.0 s") })
}

test "--wait names waits, in a log or the demo" {
  Env.arguments = [each("game.log", "--demo"), "--wait", " Campfire ", "--wait=Wait for display"]
  Fs.write_file("game.log", short_log())
  expected = if Env.arguments[0] == "--demo" { "16.7 ms (11." } else { "10.0 ms (0.0 busy)" }
  while_running(() => { expect screen_soon().contains(expected) })
}

test "an empty name for a wait is refused" {
  Env.arguments += ["--wait", "Vsync", "--wait", each("", "  ")]
  expect main() == 2 and Log.lines[0].contains("--wait")
}

test "a command line that makes no sense is refused" {
  Env.arguments = each("", "a.log --demo", "a.log --percent=0", "a.log --extra=-1ms")
    .words()
    .map(word => "{word}")
  expect main() == 2
}

test "Ctrl-C isn't a success" {
  run_as_written()
  Stdin.after(1s, "\x03")
  expect main() == 130
}

test "the terminal is put back after SIGTERM" {
  run_as_written()  // If the signal were lost, the program would rightly keep running.
  Signals.after(1s, :term)
  _ = main()
  expect Terminal.mode is :normal and Signals.exit_signal == :term
}

test "it says so if there's no terminal" {
  Terminal.attached = false
  expect main() == 1 and Log.lines.any(line => line.contains("can't use the terminal"))
}
