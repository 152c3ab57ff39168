// How findings are put into words, for both the screen and a saved report.
import ./cause { Cause }
import ./event { Micros }
import ./frame { Flaw }
import ./stutter { Stutter }

// Milliseconds, rounded to a tenth.
pub fn ms(time: Micros) -> Text { tenths((time + 50) / 100) }

// Like `ms`, with a sign unless it rounds to nothing.
pub fn change(micros: Int) -> Text {
  size = ms(micros.abs())
  if size == "0.0" { size } else if micros < 0 { "-{size}" } else { "+{size}" }
}

// Milliseconds or seconds, with the unit.
pub fn span(time: Duration) -> Text {
  if time < 1s { "{ms(time.micros())} ms" } else { "{tenths((time.ms() + 50) / 100)} s" }
}

fn tenths(count: Int) -> Text { "{count / 10}.{count % 10}" }

pub fn path(names: [Text]) -> Text {
  if names.is_empty() { frame.root_name } else { names.join(" > ") }
}

pub fn beat(of: Cause) -> Text? { of.rhythm.beat().map(period => "every {span(period * 1us)}") }

pub fn summary(found: Stutter) -> Text {
  place = "Frame {found.number()} in {found.frame.heading.area}"
  "{place} took {ms(found.frame.duration)} ms, usually {ms(found.usual.duration)} ms"
}

// What follows the name of this piece of work.
pub fn wait_mark(found: Stutter, at: Size) -> Str {
  if found.is_wait(at) { " (wait)" } else { "" }
}

pub fn busy_and_waited(found: Stutter) -> Text? {
  if found.waits.is_empty() { return none }

  (busy, waited) = (found.waits.busy_time(found.frame), found.waits.waiting_time(found.frame))
  excuse = if found.are_waits_excused and waited > 0 { ", excused" } else { "" }
  "Busy {ms(busy)} ms, usually {ms(found.usual.busy)} ms. Waited {ms(waited)} ms{excuse}"
}

// Work that most frames skip usually costs nothing, so without this it would seem to have grown.
pub fn remark(found: Stutter) -> Text? {
  runs = try found.occasional
  "Runs in {runs.frame_count} of {found.usual.frame_count} ordinary frames, at {ms(runs.own)} ms"
}

pub fn flaw(found: Flaw) -> Text {
  match found {
    :never_ended(name) => "{name} started and didn't end"
    :never_started(name) => "{name} ended without a start"
    :frame_never_ended => "it was never drawn"
    :frame_never_started => "it was drawn without a start"
    :first_line_may_be_cut => "its first line may be cut short"
    :time_went_back => "the time went back"
    :unreadable_line => "that line can't be read"
  }
}

expect ms(0) == "0.0" and ms(16_649) == "16.6" and ms(16_950) == "17.0"
expect change(1200) == "+1.2" and change(-300) == "-0.3" and change(-49) == "0.0"
expect span(250ms) == "250.0 ms" and span(2960ms) == "3.0 s"
expect path([]) == "(frame)" and path(["Update", "AI"]) == "Update > AI"
