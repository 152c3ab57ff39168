// A stutter's work tree as a table, with each piece of work beside its usual cost.
import ./frame
import ./stutter { Stutter }
import ./wording

// Deeper rows show their depth as a number, so that their names stay in sight.
const max_indent = 8

pub table Column | title: Str {
  work           | "Work"
  calls          | "Calls"
  total          | "Total"
  own            | "Own"
  usual          | "Usual own"
  change         | "Change"
}

pub data Row { position: Size, depth: Size, total: Size }

// Each piece of work is followed by its children. The top rows lead straight to the work that's
// blamed, even if an excused wait grew more. Other branches go by the largest increase in them.
pub fn rows(found: Stutter) -> List<Row> {
  work = found.frame.work
  var largest = List.filled_by(work.size, at => (at == found.blamed, found.growth(at)))
  for at, each in reverse work {
    if each.parent is some(parent) and largest[at] > largest[parent] {
      largest[parent] = largest[at]
    }
  }

  totals = found.frame.totals()
  var ordered = List<Row>(), pending: List<(Size, Size)> = [(frame.root, 0)]
  while pending.pop() is some((position, depth)) {
    ordered.push(Row { position, depth, total: totals[position] })

    // The last one that's pushed is listed first.
    children = work[position].children.values().reversed()
    for child in children.sorted_by(at => largest[at]) { pending.push((child, depth + 1)) }
  }

  ordered
}

// Times are in milliseconds.
pub fn cell(found: Stutter, row: Row, column: Column) -> Text {
  work = found.frame.work[row.position]
  match column {
    :work => indented_name(found, row) + marks(found, row)
    :calls => "{work.calls}"
    :total => wording.ms(row.total)
    :own => wording.ms(work.own)
    :usual => wording.ms(found.usual.own[row.position])
    :change => wording.change(found.growth(row.position))
  }
}

pub fn indented_name(found: Stutter, row: Row) -> Text {
  indent(row.depth) + found.frame.work[row.position].name
}

// What follows the name in this row.
pub fn marks(found: Stutter, row: Row) -> Text {
  wording.wait_mark(found, row.position) + if row.position == found.blamed { " ◀" } else { "" }
}

fn indent(depth: Size) -> Text {
  if depth <= max_indent { "  ".repeat(depth) } else { "  ".repeat(max_indent) + "[{depth}] " }
}
