import system { FakeDisk }
import tasks
import ./frame { Flaw }
import ./report
import ./samples { Playtest, only_render }
import ./unjudged

with Fs, Disk, FileInfo, FileControl = FakeDisk.new()

// A log of 41 frames, whose last is a stutter that's blamed on `culprit`.
fn log_blaming(culprit: Str) -> Text {
  var log = Playtest {}
  log.draw(40, [("Update/AI", 5), ("Update/Physics", 5), ("Render/Tents", 5)])
  log.draw(1, [(culprit, 50)])
  log.text
}

fn Follower.catch_up(edit self, edit watcher: Monitor) {
  while @poll(edit watcher) is :behind {}
}

// Returns the path and the frame of each stutter.
fn findings(watcher: Monitor) -> List<Text> {
  watcher.causes.flat_map(cause => {
    cause.worst.examples.map(found => "{cause.path.join("/")} {found.number()}")
  })
}

test "it doesn't matter how the log is cut into writes" (sizes: List<u8>) {
  run_as_written()
  whole = log_blaming("Café")
  var follower = Follower.new("game.log"), watcher = Monitor.new(), written = 0
  for size in sizes.map(size => Int(size)) + [whole.size] {
    written += size
    Fs.write_file("game.log", whole.bytes.first_items(written))
    follower.catch_up(edit watcher)
  }

  expect findings(watcher) == ["Café 41"] and watcher.broken_count + watcher.stray_lines() == 0
}

table Length | bytes: Int {
  nothing    | 0
  short      | 3
  under      | 65_535
  at_limit   | 65_536
  over       | 65_537
  far_over   | 140_000
}

// How many zeros come before a line, how long blanks then make it, and where a write ends in each.
data Padding { zeros: Length, size: Length, cut_in_zeros: Length, cut_in_line: Length }

test "only a line's length after its zeros matters, wherever it's cut" (paddings: [Padding; 3]) {
  run_as_written()
  var log = "", cuts = List<Int>()
  for padding in paddings {
    log.add("0 frame camp\n")
    cuts.push(log.size + min(padding.cut_in_zeros.bytes, padding.zeros.bytes))
    log.add("\0".repeat(padding.zeros.bytes))

    // The zero in this name isn't at the start of a line, even if it's at the start of a write.
    line = "0 start \0AI".pad_end(padding.size.bytes)
    cuts.append([log.size + "0 start ".size, log.size + min(padding.cut_in_line.bytes, line.size)])
    log.add("{line}\n9 end \0AI\n9 drawn\n")
  }

  var follower = Follower.new("game.log"), watcher = Monitor.new()
  for written in cuts.sorted() + [log.size] {
    Fs.write_file("game.log", log[..written])
    follower.catch_up(edit watcher)
  }

  overlong = [2, 1, 0].filter(at => paddings[at].size.bytes > 65_536)
  expect watcher.timeline.frame_count == 3 and watcher.stray_lines() == 0
  expect watcher.latest_broken.map(broken => (Int(broken.line_number), broken.flaw))
    == overlong.map(at => (at * 4 + 2, Flaw.unreadable_line))
}

test "a log from Windows is read, even a byte at a time" {
  whole = concat([[0xef, 0xbb, 0xbf], "0 frame café\r\n9 drawn\r\n"])
  var follower = Follower.new("game.log"), watcher = Monitor.new()
  for written in 0..=whole.size {
    expect watcher.area is none
    Fs.write_file("game.log", whole[..written])
    follower.catch_up(edit watcher)
  }

  expect watcher.area == "café"
}

test "a log that's written afresh is read from its start, whether it's shorter or longer" {
  culprit = each("AI", "Load", "Pathfinding")
  var follower = Follower.new("game.log"), watcher = Monitor.new()
  Fs.write_file("game.log", log_blaming("Save") + "999999 frame camp\n999999 sta")
  follower.catch_up(edit watcher)
  Fs.write_file("game.log", log_blaming(culprit) + each("", "\n".repeat(100)))
  follower.catch_up(edit watcher)
  expect findings(watcher) == ["Save 41", "{culprit} 83"] and watcher.broken_count == 1
}

test "a log that's emptied while the game keeps its place loses no frame" {
  var follower = Follower.new("game.log"), watcher = Monitor.new(), log = Playtest {}
  log.draw(100, only_render)
  for hole in [0, 600_000] {
    Fs.write_file("game.log", "\0".repeat(hole) + log.text)
    follower.catch_up(edit watcher)
  }

  expect watcher.timeline.frame_count == 200 and watcher.broken_count + watcher.stray_lines() == 0
}

fn watch(log: [u8]) -> Monitor {
  var follower = Follower.new("game.log"), watcher = Monitor.new()
  Fs.write_file("game.log", log)
  follower.catch_up(edit watcher)
  watcher
}

test "a comment of more than 65,536 bytes breaks its frame" {
  one_more = each("", "#", " ", "\r", "\0")
  watcher = watch("0 frame camp\n{"#".repeat(65_536)}{one_more}\n9 drawn\n")
  expect watcher.timeline.frame_count == 1 and watcher.broken_count == one_more.size
}

test "an overlong line between frames is one stray line, whatever it begins with" {
  line = each("", "# ", "0 frame ") + "x".repeat(600_000)
  watcher = watch("{line}\n0 frame camp\n9 drawn\n")
  expect watcher.stray_lines() == 1 and watcher.broken_count == 0 and watcher.area == "camp"
}

test "a log that's written afresh is noticed when only its times differ" {
  var follower = Follower.new("game.log"), watcher = Monitor.new()
  for start in [1, 2] {
    Fs.write_file("game.log", "{start} frame camp\n9 drawn\n")
    follower.catch_up(edit watcher)
  }

  expect watcher.timeline.frame_count == 2
}

test "a log that's moved aside is read to its end before the new one" {
  var follower = Follower.new("game.log"), watcher = Monitor.new()
  Fs.write_file("game.log", "")
  follower.catch_up(edit watcher)
  io.append_lines("game.log", log_blaming("Save"))
  io.rename("game.log", "old.log")
  io.save("game.log", log_blaming("Load"))
  follower.catch_up(edit watcher)
  expect findings(watcher) == ["Save 41", "Load 82"]
}

test "a log that's finished and moved aside during a poll loses no line" {
  var follower = Follower.new("game.log"), watcher = Monitor.new()
  Fs.write_file("game.log", "")
  Fs.write_file("next.log", log_blaming("Load"))
  game = io.open_to_write("game.log")
  follower.catch_up(edit watcher)
  simulate(only: [], () => {
    _ = tasks.all(
      () => follower.catch_up(edit watcher),
      () => {
        game.write_at(0, log_blaming("Save"))
        io.rename("next.log", "game.log", durable: false)
      },
    )
  })

  follower.catch_up(edit watcher)
  expect findings(watcher) == ["Save 41", "Load 82"]
}

test "a log that isn't there yet is read once it appears" {
  var follower = Follower.new("game.log"), watcher = Monitor.new()
  expect follower.poll(edit watcher) fails io.Error { reason: :missing, .. }
  Fs.write_file("game.log", log_blaming("Save"))
  follower.catch_up(edit watcher)
  expect findings(watcher) == ["Save 41"]
}

test "a log has to be a file" {
  var follower = Follower.new("/dev/null"), watcher = Monitor.new()
  expect follower.poll(edit watcher) fails io.Error { reason: :not_file, .. }
}

test "a failing disk neither loses nor repeats a line" {
  var follower = Follower.new("game.log"), watcher = Monitor.new()
  Fs.write_file("game.log", log_blaming("Save"))
  simulate(
    () => for _ in 0..3 {
      _ = follower.poll(edit watcher) catch _ {}
    }
  )
  follower.catch_up(edit watcher)
  expect findings(watcher) == ["Save 41"] and watcher.broken_count == 0
}

test "a log on a share that dropped is read on once the share is back" {
  var follower = Follower.new("game.log"), watcher = Monitor.new()
  Fs.write_file("game.log", log_blaming("Save"))
  follower.catch_up(edit watcher)
  Disk.kill_process()  // Every open file stops working for good.
  Fs.write_file("game.log", log_blaming("Save") + log_blaming("Load"))
  for _ in 0..100 {
    _ = follower.poll(edit watcher) catch _ {}
  }

  expect findings(watcher) == ["Save 41", "Load 82"]
}

type Change = appended | emptied | rotated
type Trouble = nothing | one_failed_call | denied_for_a_while | open_files_die

fn Follower.keep_trying(edit self, edit watcher: Monitor) {
  for _ in 0..50 {
    progress = @poll(edit watcher) catch _ { continue }
    if progress is :caught_up { return }
  }
}

test "once the log can be read again, every frame is read once" (steps: [(Change, Trouble); 5]) {
  run_as_written()
  var follower = Follower.new("game.log"), watcher = Monitor.new(), log = Playtest {}, drawn = 0
  Fs.write_file("game.log", "")
  follower.catch_up(edit watcher)
  for (change, trouble) in steps {
    if change is :rotated {
      // Only the open file leads to these last lines.
      if trouble is not :open_files_die {
        io.append_lines("game.log", "0 frame camp\n9 drawn\n")
        drawn += 1
      }

      io.rename("game.log", "old.log")
    }

    if change is not :appended { log.text.clear() }
    log.draw(8, [("AI", 10)])
    drawn += 8
    Fs.write_file("game.log", log.text)
    match trouble {
      :nothing => {}
      :one_failed_call => Fs.failing_calls = [0]
      :open_files_die => Disk.kill_process()
      :denied_for_a_while => {
        Fs.denied = ["game.log"]
        follower.keep_trying(edit watcher)
        Fs.denied = []
      }
    }

    follower.keep_trying(edit watcher)
    expect watcher.timeline.frame_count == drawn
    expect watcher.broken_count + watcher.stray_lines() == 0
  }
}

// What happens to a log in the middle of the game's writing.
type Cut = emptied | emptied_in_place | moved_aside

// The monitor has read the first `at` bytes of the log when it's cut.
fn watch_across(cut: Cut, log: [u8], at: Size) -> Monitor {
  var follower = Follower.new("game.log"), watcher = Monitor.new()
  Fs.write_file("game.log", log[..at])
  follower.catch_up(edit watcher)
  if cut is :moved_aside { io.rename("game.log", "old.log") }

  zeros = "\0".repeat(if cut is :emptied_in_place { at } else { 0 })
  Fs.write_file("game.log", concat([zeros, log[at..]]))
  follower.catch_up(edit watcher)
  watcher
}

// How many frames, stutters and broken frames there are.
fn counts(watcher: Monitor) -> (Int, Int, Int) {
  (watcher.timeline.frame_count, watcher.stutter_count(), watcher.broken_count)
}

test "a cut in the time of a frame line breaks that frame, and makes up no freeze" {
  var log = Playtest { now: 600_000_000 }
  log.draw(100, only_render)
  at = log.text.size + "601".size
  log.draw(100, only_render)
  watcher = watch_across(each(Cut.all), log.text, at)
  expect counts(watcher) == (200, 0, 1) and watcher.latest_broken[0].number == 101

  started_afterwards = watch(io.read_text("game.log"))
  expect counts(started_afterwards) == (100, 0, 1)
}

test "a frame that's cut in two counts as two broken frames, so later numbers are one higher" {
  var log = Playtest {}
  log.stutter(only_render, ("Paths", 40), frames_before: 149, frames_after: 50)
  last_read = "1600000 start Render\n"
  at = log.text.cut_text(last_read).0.size + last_read.size
  watcher = watch_across(each(Cut.all), log.text, at)
  expect counts(watcher) == (201, 1, 2) and watcher.stray_lines() == 1
  expect findings(watcher) == ["Paths 151"]
}

// The game's clock is at least one second, and has up to 16 digits.
data Uptime { zeros: u8, more: u32 }

fn Uptime.micros(self) -> Int { 10.pow(6 + Int(@zeros) % 10) + @more }

test "a cut at any byte harms only its own frame, and never lengthens it" (up: Uptime, cut: Cut) {
  run_as_written()
  var log = Playtest { now: up.micros() }
  log.draw(1, [("AI", 16)])
  log.log("frame camp")
  log.text.add("# no work\n\n")
  log.now += 16_000
  log.log("drawn")
  for at in 0..=log.text.size {
    bars = watch_across(cut, log.text, at).timeline.bars(4, 1, none)
    whole = bars.filter(bar => not bar.has_broken).map(bar => Int(bar.longest))
    expect whole is [16_000] | [16_000, 16_000]
  }
}

// This is how rsync updates a file.
fn rename_over_log(contents: [u8]) {
  Fs.write_file("copy.log", contents)
  io.rename("copy.log", "game.log")
}

test "a longer copy of the log isn't counted again" {
  var follower = Follower.new("game.log"), watcher = Monitor.new(), log = Playtest.with_two_causes()
  in_frame_100 = log.text.cut_text("1640000 start Paths").0 + "1640000 sta"
  rename_over_log(each(log.text, in_frame_100))
  follower.catch_up(edit watcher)
  for more in [100, 100, 0] {
    log.draw(more, only_render)
    rename_over_log(log.text)
    follower.catch_up(edit watcher)
  }

  expect counts(watcher) == (400, 4, 0)
  expect watcher.causes.map(cause => "{cause.path[0]} {cause.count} {cause.lost}")
    == ["Paths 2 60ms", "Save 2 40ms"]
  save = watcher.causes[1]
  expect report.text("game.log", save, save.worst.examples[0]).contains("game.log, line 481,")
}

test "a replacement is a new log if it differs, or if it's seen shorter" {
  var other = Playtest { now: 5_000_000 }
  other.draw(300, only_render)
  first = Playtest.with_two_causes().text
  (second, third, expected) = each(
    (other.text[..], other.text, (500, 4, 0)),
    (first[..0], first, (400, 8, 0)),
    (first[..first.size - 1], first, (400, 8, 0)),
  )
  var follower = Follower.new("game.log"), watcher = Monitor.new()
  for contents in [first, second, third] {
    rename_over_log(contents)
    follower.catch_up(edit watcher)
  }

  expect counts(watcher) == expected
}

fn reports(watcher: Monitor) -> List<Text> {
  watcher.causes.flat_map(cause => {
    cause.worst.examples.map(found => report.text("game.log", cause, found))
  })
}

// `more` is how many bytes longer it is. A slow copy leaves the log missing for a while.
data LongerCopy { more: u16, is_seen: Bool, is_slow: Bool }

test "following longer copies finds just what reading the last one would" (
  copies: [LongerCopy; 8],
) {
  run_as_written()

  // It has zeros, a cut first line, a stray line, stutters and letters of several bytes.
  log = "\0".repeat(300) + "7 frame camp\n1000007 drawn\njunk\n" + log_blaming("Café").repeat(2)
  var follower = Follower.new("game.log"), watcher = Monitor.new(), size = 0
  for each in copies {
    if each.is_slow {
      io.remove("game.log")
      follower.keep_trying(edit watcher)
    }

    size += each.more % 6000
    rename_over_log(log.bytes.first_items(size))
    if each.is_seen { follower.catch_up(edit watcher) }
  }

  follower.catch_up(edit watcher)
  at_once = watch(log.bytes.first_items(size))
  expect counts(watcher) == counts(at_once) and watcher.stray_lines() == at_once.stray_lines()
  expect watcher.latest_broken == at_once.latest_broken and watcher.timeline == at_once.timeline
  expect unjudged.list(watcher.areas) == unjudged.list(at_once.areas)
    and reports(watcher) == reports(at_once)
}
