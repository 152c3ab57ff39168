// Semicolons separate the lines of `log`.
fn Assembler.add_all(edit self, log: Str) -> List<Outcome> {
  log.split(';').list().filter_map(line => @add(event.parse(line)))
}

const good_frame = "100 frame forest; 101 start AI; # a comment; 105 end AI; 110 drawn"

test "a broken frame is reported once, at its first flaw, and doesn't spoil the next" {
  (lines, line_number, flaw) = each(
    ("1 start AI; 9 drawn", 3, Flaw.never_ended("AI")),
    ("1 end AI; 2 end Update; 9 drawn", 2, Flaw.never_started("AI")),
    ("1 start a; 2 start b; 3 end a; 4 end b; 9 drawn", 4, Flaw.never_ended("b")),
    ("1 start a; 2 end a; 3 end a; 9 drawn", 4, Flaw.never_started("a")),
    ("1 start AI; 2 end AI", 4, Flaw.frame_never_ended),
    ("5 start AI; 4 end AI; 9 drawn", 3, Flaw.time_went_back),
    ("1 sta", 2, Flaw.unreadable_line),
  )
  var assembler = Assembler.new()
  outcomes = assembler.add_all("0 frame camp; {lines}; {good_frame}")
  expect outcomes.size == 2 and assembler.stray_lines == 0
  expect outcomes[0] == :broken(Broken { number: 1, area: "camp", line_number, flaw })
  expect outcomes[1] is :whole(next) and next.heading.number == 2 and next.duration == 10
}

test "a frame whose first line is lost is broken" {
  var assembler = Assembler.new()
  expect assembler.add_all("1 start AI; 2 end AI; 3 drawn")
    == [:broken(Broken { number: 1, area: none, line_number: 3, flaw: :frame_never_started })]
}

test "lines between frames are counted, and break nothing" {
  var assembler = Assembler.new()
  expect assembler.add_all("Loading...; 1 start Load; {good_frame}") is [:whole(_)]
  expect assembler.stray_lines == 2
}

test "a frame can't begin in one log and end in the next" {
  var assembler = Assembler.new()
  expect assembler.add_all("0 frame camp; 1 start AI").is_empty()
  expect assembler.restart() is some(:broken(Broken { number: 1, flaw: :frame_never_ended, .. }))
  expect assembler.add_all(good_frame) is [:whole(next)]
    and next.heading == Heading { number: 2, area: "forest", start: 100, line_number: 1 }
}

table Piece | words: Str {
  begin     | "frame camp"
  start_a   | "start a"
  start_b   | "start b"
  end_a     | "end a"
  end_b     | "end b"
  drawn     | "drawn"
  junk      | "?"
}

test "every frame comes out exactly once, in order" (pieces: List<Piece>) {
  var assembler = Assembler.new()
  log = pieces.map(piece => "1 {piece.words};").join("") + good_frame
  numbers = assembler.add_all(log).map(outcome => match outcome {
    :whole(whole) => Int(whole.heading.number)
    :broken(broken) => Int(broken.number)
  })

  expect numbers == List.filled_by(assembler.frames_begun, at => at + 1)
}
