// Semicolons separate the lines of `log`.
fn Assembler.add_all(edit self, log: Str) -> List<Outcome> {
  log.split(';').list().filter_map(line => @add(event.parse(line)))
}

const good_frame = "100 frame forest; 101 start AI; # a comment; 105 end AI; 110 drawn"

test "a broken frame is reported once, at its first flaw, and doesn't spoil the next" {
  (lines, line_number, flaw) = each(
    ("1 start AI; 9 drawn", 3, Flaw.never_ended("AI")),
    ("1 end AI; 2 end Update; 9 drawn", 2, Flaw.never_started("AI")),
    ("1 start a; 2 start b; 3 end a; 4 end b; 9 drawn", 4, Flaw.never_ended("b")),
    ("1 start a; 2 end a; 3 end a; 9 drawn", 4, Flaw.never_started("a")),
    ("1 start AI; 2 end AI", 4, Flaw.frame_never_ended),
    ("5 start AI; 4 end AI; 9 drawn", 3, Flaw.time_went_back),
    ("1 sta", 2, Flaw.unreadable_line),
  )
  var assembler = Assembler.new()
  outcomes = assembler.add_all("0 frame camp; {lines}; {good_frame}")
  expect outcomes.size == 2 and assembler.stray_lines == 0
  expect outcomes[0] == :broken(Broken { number: 1, area: "camp", line_number, flaw })
  expect outcomes[1] is :whole(next) and next.heading.number == 2 and next.duration == 10
}

test "a frame whose first line is lost is broken" {
  var assembler = Assembler.new()
  expect assembler.add_all("1 start AI; 2 end AI; 3 drawn")
    == [:broken(Broken { number: 1, area: none, line_number: 3, flaw: :frame_never_started })]
}

test "lines between frames are counted, and break nothing" {
  var assembler = Assembler.new()
  expect assembler.add_all("Loading...; 1 start Load; {good_frame}") is [:whole(_)]
  expect assembler.stray_lines == 2
}

test "a frame can't begin in one log and end in the next" {
  var assembler = Assembler.new()
  expect assembler.add_all("0 frame camp; 1 start AI").is_empty()
  expect assembler.restart() is some(:broken(Broken { number: 1, flaw: :frame_never_ended, .. }))
  expect assembler.add_all(good_frame) is [:whole(next)]
    and next.heading == Heading { number: 2, area: "forest", start: 100, line_number: 1, epoch: 0 }
}

test "a second's pause breaks a frame only if it's right after the log's very first line" {
  (log, is_whole) = each(
    ("5 frame camp; 1000004 drawn", true),
    ("5 frame camp; 1000005 drawn", false),
    ("5 frame camp; # a comment; ; 1000005 start AI; 1000006 end AI; 1000006 drawn", false),
    ("5 frame camp; 1000005 end AI; 1000006 drawn", false),
    ("5 frame camp; 6 start AI; 7 end AI; 9000000 drawn", true),
    ("; 5 frame camp; 9000000 drawn", true),
    ("awn; 5 frame camp; 9000000 drawn", true),
  )
  var assembler = Assembler.new()
  for _ in 0..2 {
    outcomes = assembler.add_all(log)
    if is_whole {
      expect outcomes is [:whole(_)]
    } else {
      expect outcomes is [:broken(Broken { flaw: :first_line_may_be_cut, .. })]
    }

    expect assembler.restart() is none
  }
}

table Piece | words: Str {
  begin     | "frame camp"
  start_a   | "start a"
  start_b   | "start b"
  end_a     | "end a"
  end_b     | "end b"
  drawn     | "drawn"
  junk      | "?"
}

// Whether the lines between a `frame` and a `drawn` vanish when matching pairs are struck out.
fn is_balanced(inside: [Piece]) -> Bool {
  for at in 1..inside.size {
    if (inside[at - 1], inside[at]) is (:start_a, :end_a) | (:start_b, :end_b) {
      return is_balanced(inside[..at - 1] + inside[at + 1..])
    }
  }

  inside.is_empty()
}

// Expects a whole frame at just those lines that end one, going by the lines before them.
fn check_whole_frames(pieces: [Piece], times: [Int]) {
  var assembler = Assembler.new()
  for at, piece in pieces {
    outcome = assembler.add(event.parse("{times[at]} {piece.words}"))
    if piece is :drawn
        and pieces[..at].find_last_where(each => each is :begin) is some(first)
        and is_balanced(pieces[first + 1..at])
        and times[first..at + 1].is_sorted() {
      expect outcome is some(:whole(whole))
        and whole.heading.line_number == first + 1
        and whole.duration == times[at] - times[first]
    } else {
      expect outcome is not some(:whole(_))
    }
  }
}

test "in every log of six lines, just the balanced frames come out whole" {
  kinds = Piece.all.size
  for code in 0..kinds.pow(6) {
    pieces = List.filled_by(6, at => Piece.all[code / kinds.pow(at) % kinds])
    check_whole_frames(pieces, [1, 2, 2, 4, 8, 16])
  }
}

type Slip = lose(u8) | add(u8, Piece) | rewind(u8)

test "in a log with a few slips, just the unharmed frames come out whole" (slips: [Slip; 3]) {
  nested: List<Piece> = [:begin, :start_a, :start_b, :end_b, :start_a, :end_a, :end_a, :drawn]
  var lines = List.filled_by(3 * nested.size, at => (nested[at % nested.size], 10 + at))
  for slip in slips {
    match slip {
      :lose(at) => _ = lines.remove(at % lines.size)
      :add(at, piece) => lines.insert(at % lines.size, (piece, lines[at % lines.size].1))
      :rewind(at) => lines[at % lines.size].1 -= 2
    }
  }

  check_whole_frames(lines.map(line => line.0), lines.map(line => line.1))
}

test "every frame comes out exactly once, in order" (pieces: List<Piece>) {
  var assembler = Assembler.new()
  log = pieces.map(piece => "1 {piece.words};").join("") + good_frame
  numbers = assembler.add_all(log).map(outcome => match outcome {
    :whole(whole) => Int(whole.heading.number)
    :broken(broken) => Int(broken.number)
  })

  expect numbers == List.filled_by(assembler.frames_begun, at => at + 1)
}
