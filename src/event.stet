// The log's format. Each line is a time and an event, as in `1200 start Physics`.

// A reading of the game's clock, or the time between two, in microseconds.
pub type Micros = Size

pub type Event =
  | frame(area: Str)  // A frame begins.
  | start(name: Str)  // A piece of work begins, inside whichever is running.
  | end(name: Str)    // That piece of work is over.
  | drawn             // The frame is over.

pub type Line = event(time: Micros, Event) | comment | unreadable

// This counts every byte before the newline.
pub const max_line_bytes = 65_536

const blanks = ascii_set(" \t")
const byte_order_mark: [u8; 3] = [0xef, 0xbb, 0xbf]

// A blank line counts as a comment.
pub fn parse(bytes: [u8]) -> Line {
  if bytes.size > max_line_bytes { return :unreadable }

  trimmed = (bytes.strip_prefix(byte_order_mark) else bytes).trim()
  if trimmed.is_empty() or trimmed.starts_with("#") { return :comment }

  text = trimmed.utf8() else return :unreadable
  (digits, rest) = first_word(text)
  number = digits.parse_digits(10) else return :unreadable
  time = Micros.of(number) else return :unreadable
  match first_word(rest) {
    ("drawn", "") => :event(time, :drawn)
    (_, "") => :unreadable
    ("frame", area) => :event(time, :frame(area))
    ("start", name) => :event(time, :start(name))
    ("end", name) => :event(time, :end(name))
    else => :unreadable
  }
}

// Returns the first word, and what follows the blanks after it.
fn first_word(text: Str) -> (Str, Str) {
  end = text.find_in(blanks) else return (text, "")
  (text[..end], text[end..].trim_start())
}
