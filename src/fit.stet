// Cuts a name short, so that it doesn't push the marks and numbers beside it off the screen.
import extra/tui
import ./wording

// Where the text after a name goes, once the name has been cut.
pub type Anchor =
  | ellipsis    // Straight after the name, of which at least the … is left.
  | right_edge  // Against the edge, even if that leaves no name, or a gap where a wide letter was.

// Joins the three, with the name cut short if that leaves more room for the rest.
pub fn between(
  before: Str,
  name: Str,
  after: Str,
  columns: Int,
  anchor: Anchor = :ellipsis,
) -> Text {
  room = max(columns - tui.display_width(before + after), if anchor is :ellipsis { 1 } else { 0 })
  short = tui.truncate(name, room)
  gap = if anchor is :right_edge and short != name { room - tui.display_width(short) } else { 0 }
  before + short + " ".repeat(gap) + after
}

// A path that's too long loses its outer names, since the innermost is the one that's blamed.
pub fn path(names: [Text], columns: Size) -> Text {
  whole = wording.path(names)
  if names.size <= 1 or tui.display_width(whole) <= columns { return whole }

  var kept = 1
  while tui.display_width("… > {wording.path(names.last_items(kept + 1))}") <= columns { kept += 1 }
  "… > {wording.path(names.last_items(kept))}"
}
