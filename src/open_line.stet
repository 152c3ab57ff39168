// A line of the log whose bytes are still arriving. It takes little memory, however long it gets.
import ./event

const zero = ascii_set("\0")

pub type OpenLine {
  // Of an overlong line, this has just enough for `event.parse` to see that it's too long.
  pub readonly kept: List<u8> = [],

  // Every byte that has been added. Only proofs keep these.
  written: ProofOnly<List<u8>> = proof_only([]),
}
  // What's kept depends only on what was written, and not on how that was cut into pieces.
  claim @kept == after_zeros(@written)[..min(after_zeros(@written).size, 65_537)]

spec fn after_zeros(bytes: [u8]) -> [u8] {
  bytes[(bytes.find_where(byte => byte != 0) else bytes.size)..]
}

pub fn OpenLine.new() -> OpenLine { OpenLine {} }

pub fn OpenLine.add(edit self, piece: [u8]) {
  claim @written == old @written + piece

  // If a log is emptied while the game keeps its place, the file has zeros up to that place.
  from = if @kept.is_empty() { piece.skip(0, zero) } else { 0 }
  @kept.extend(piece[from..].first_items(event.max_line_bytes + 1 - @kept.size))
  @written = proof_only(@written + piece)
}

// Gets ready for the next line.
pub fn OpenLine.clear(edit self) {
  claim @written.is_empty()

  @kept.clear()
  @written = proof_only([])
}
