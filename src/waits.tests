import io
import system { FakeDisk, FakeLog }
import ./samples { Cost, frame_of, only_render }
import ./screen { Screen }

with Fs, Disk, FileInfo, FileControl = FakeDisk.new(), Log = FakeLog.new()

// Returns the busy and the waiting time.
fn split(whole: Frame, names: [Text]) -> (Int, Int) {
  waits = Waits.new(names)
  (waits.busy_time(whole), waits.waiting_time(whole))
}

test "spaces around a name are dropped, and a repeated name counts once" {
  expect Waits.new(["vsync", " Wait for GPU ", "vsync\t"]).names.keys() == ["vsync", "Wait for GPU"]
}

test "a wait has exactly the name, at any depth" {
  whole = frame_of([("Vsync", 1), ("Render/Present/Vsync", 2), ("vsync", 4), ("Vsync 2", 8)])
  expect split(whole, ["Vsync"]) == (12_000, 3000)
  expect split(whole, []) == (15_000, 0)
}

test "what runs inside a wait is busy, unless it's named too" {
  whole = frame_of([("Render", 1), ("Jobs", 2), ("Jobs/Paths", 4), ("Jobs/Paths/Jobs", 8)])
  expect split(whole, ["Jobs"]) == (5000, 10_000)
  expect split(whole, ["Jobs", "Paths"]) == (1000, 14_000)
}

test "the frame itself is never a wait, though work that has its name can be" {
  expect split(frame_of([("(frame)", 3), ("", 7)], unit: 1us), ["(frame)"]) == (7, 3)
}

test "a missed refresh is blamed on the work, once its wait is named" {
  var named = Screen.with_vsync(["Vsync"]), unnamed = Screen.with_vsync([])
  text = named.press("")
  expect text.contains("10 stutters") and text.contains("Paths ◀ 1 5.0 5.0 0.0 +5.0")
  expect text.contains("A Paths 10 32.0 ms 160.0 ms every 976.0 ms")
  expect unnamed.press("").contains("A Vsync 10 32.0 ms 160.0 ms every 976.0 ms")
}

test "with waits named, a stutter says how long it was busy and how long it waited" {
  waits = each<List<Text>>(["Vsync"], [])
  is_named = not waits.is_empty()
  var screen = Screen.with_vsync(waits)
  text = screen.press("s")
  expect text.contains("Vsync (wait) 1 14.0 14.0 3.0 +11.0") == is_named
  for shown in [text, io.read_text("bugs/frame-60.txt")] {
    expect shown.contains("Busy 18.0 ms, usually 13.0 ms. Waited 14.0 ms, excused") == is_named
    expect ["Busy", "Wait", "(wait)"].all(word => shown.contains(word) == is_named)
  }
}

test "a wait that's too long, or took no time, isn't called excused" {
  var slow: List<Cost> = [("Render", 13), ("Paths", 40)]
  vsync: Int? = each(20, 0, none)
  if vsync is some(ms) { slow.push(("Vsync", ms)) }
  var screen = Screen.with_vsync(["Vsync"], slow)
  text = screen.press("")
  expect text.contains("A Paths 10")
  expect text.contains("Busy 53.0 ms, usually 13.0 ms. Waited {vsync else 0}.0 ms │")
}

test "in a game that's always busy, a microsecond of jitter excuses a short stall" {
  (render, cause, ending) = each((16_001, "Render", ", excused"), (16_000, "Driver (wait)", ""))
  var screen = Screen.with_empty_log(waits: ["Driver"])
  screen.log.draw(100, only_render)
  screen.log.draw(1, [("Render", render), ("Driver", 15_000)], unit: 1us)
  text = screen.press("")
  expect text.contains("A {cause} 1 ")
  expect text.contains("Busy 16.0 ms, usually 16.0 ms. Waited 15.0 ms{ending} │")
}

test "nested waits move the blame, but not the count or the time lost" {
  (count, cause, times) = each(
    (1, "Render > Jobs", "Busy 25.0 ms, usually 13.0 ms. Waited 7.0 ms, excused"),
    (2, "Render > Jobs > Paths", "Busy 18.0 ms, usually 13.0 ms. Waited 14.0 ms, excused"),
    (3, "Render > Jobs (wait)", "Busy 13.0 ms, usually 13.0 ms. Waited 19.0 ms"),
  )
  names: List<Text> = ["Vsync", "Jobs", "Paths"]
  slow = [("Render", 13), ("Render/Jobs", 7), ("Render/Jobs/Paths", 5), ("Vsync", 7)]
  var screen = Screen.with_vsync(names[..count], slow)
  text = screen.press("s")
  expect text.contains("10 stutters") and text.contains("A {cause} 10 32.0 ms 160.0 ms")
  expect text.contains("{times} │")
  saved = io.read_text("bugs/frame-60.txt")
  expect saved.contains("Cause:   {cause}\n") and saved.contains("{times}\n")
}

test "a stutter keeps the usual busy time that it was judged by" {
  var screen = Screen.with_vsync(["Vsync"])
  screen.log.draw(120, [("Render", 15), ("Vsync", 1)])
  text = screen.press("")
  expect text.contains("(15.0 busy)") and text.contains("Busy 18.0 ms, usually 13.0 ms.")
}
