// A stutter as a text file, to attach to a bug report.
import io
import printf
import unicode
import ./cause { Cause }
import ./stutter { Stutter }
import ./tree { Column }
import ./wording

// The names go last, so that a long one doesn't push the numbers apart.
const columns: [Column; 6] = [:calls, :total, :own, :usual, :change, :work]

pub fn text(log_name: Str, of: Cause, found: Stutter) -> Text {
  heading = found.frame.heading
  own = wording.ms(found.frame.work[found.blamed].own)
  usual = wording.ms(found.usual.own[found.blamed])
  stutters = of.count.with_noun("stutter", "stutters")
  ordinary = found.usual.frame_count.with_noun("ordinary frame", "ordinary frames")
  var lines: List<Text> = [
    wording.summary(found),
    "",
    "Cause:   {wording.path(found.blamed_path())}{wording.wait_mark(found, found.blamed)}",
    "Cost:    {own} ms of its own, usually {usual} ms",
  ]
  if wording.remark(found) is some(remark) { lines.push("Remark:  {remark}") }
  if wording.busy_and_waited(found) is some(times) {
    lines += ["Time:    {times}", "Waits:   {found.waits.names.keys().join(", ")}"]
  }

  lines += [
    "So far:  {stutters} in {of.areas.keys().join(", ")}, losing {wording.span(of.lost)}",
    "Beat:    {wording.beat(of) else "none found"}",
    "Log:     {log_name}, line {heading.line_number}, time {heading.start}",
    "",
    "Times are in ms. Own time leaves out children.",
    "Usual is the median of {ordinary} in {heading.area}.",
    "",
  ]
  lines.map(line => printf.replace_control_chars(line) + "\n").join("") + table_of(found)
}

fn table_of(found: Stutter) -> Text {
  var rows: List<List<Text>> = [columns.map(column => "{column.title}")]
  for row in tree.rows(found) {
    rows.push(columns.map(column => tree.cell(found, row, column)))
  }

  unicode.format_table(rows, List.filled(columns.size - 1, unicode.Align.right))
}

// Returns where it was saved. Frame numbers repeat from one playtest to the next, so a name that's
// taken gets a suffix.
pub fn save(folder: Path, frame_number: Size, contents: Str) -> Path {
  // No file is ever overwritten, and it only succeeds once these contents are saved.
  claim never uses files except [io.make_folders, io.save_new]
  claim if succeeds { io.save_new(path: result, data: contents.bytes) returned _ }

  io.make_folders(folder)
  var attempt = 1
  loop {
    suffix = if attempt == 1 { "" } else { "-{attempt}" }
    name = "frame-{frame_number}{suffix}.txt"
    path: Path = "{folder}/{name}"
    io.save_new(path, contents) catch io.Error { reason: :exists, .. } {
      attempt += 1
      continue
    }

    return path
  }
}
