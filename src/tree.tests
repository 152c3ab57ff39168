import ./samples { frame_of, stutter_of }

fn lines(found: Stutter) -> List<Text> {
  rows(found).map(row => Column.all.map(column => cell(found, row, column)).join("|"))
}

test "the top rows lead to the work that's blamed" {
  ordinary = [("Input", 1), ("Sound", 1), ("Render", 8), ("Update/Physics", 3), ("Update/AI", 2)]
  slow = [("Input", 1), ("Sound", 1), ("Render", 6), ("Update/Physics", 4), ("Update/AI", 30)]
  expect lines(stutter_of(frame_of(slow), ordinary)) == [
    "(frame)|1|42.0|0.0|0.0|0.0",
    "  Update|2|34.0|0.0|0.0|0.0",
    "    AI ◀|1|30.0|30.0|2.0|+28.0",
    "    Physics|1|4.0|4.0|3.0|+1.0",
    "  Input|1|1.0|1.0|1.0|0.0",
    "  Sound|1|1.0|1.0|1.0|0.0",
    "  Render|1|6.0|6.0|8.0|-2.0",
  ]
}

test "deep work stays in sight" {
  found = stutter_of(frame_of([("Visit/".repeat(499) + "Leaf", 30)]), [("AI", 1)])
  expect lines(found)[500] == " ".repeat(16) + "[500] Leaf ◀|1|30.0|30.0|0.0|+30.0"
}

test "the work that's blamed comes before an excused wait that grew more" {
  slow = frame_of([("Vsync", 14), ("Render", 13), ("Update/Paths", 5)])
  found = stutter_of(slow, [("Vsync", 3), ("Render", 13)], ["Vsync"])
  expect rows(found).map(row => slow.work[row.position].name)
    == ["(frame)", "Update", "Paths", "Vsync", "Render"]
}
