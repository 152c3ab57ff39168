import ./frame { Heading, OpenFrame }
import ./samples { Cost, frame_of, stutter_of }

fn blamed_for(ordinary: [Cost], slow: [Cost]) -> Text {
  stutter_of(frame_of(slow), ordinary).blamed_path().join("/")
}

test "blame goes to the largest increase, and not to the largest cost" {
  expect blamed_for([("Render", 20), ("AI", 1)], [("Render", 22), ("AI", 15)]) == "AI"
}

test "an increase is measured in time, and not as a ratio" {
  expect blamed_for([("Render", 20), ("AI", 1)], [("Render", 30), ("AI", 9)]) == "Render"
}

test "a parent isn't blamed for its children, even if they share the increase" {
  ordinary = [("Update", 1), ("Update/AI", 1), ("Update/Physics", 1)]
  expect blamed_for(ordinary, [("Update", 2), ("Update/AI", 8), ("Update/Physics", 9)])
    == "Update/Physics"
  expect blamed_for(ordinary, [("Update", 10), ("Update/AI", 8), ("Update/Physics", 9)]) == "Update"
}

test "many quick calls add up" {
  slow = List.filled(30, ("Torch", 1)) + [("AI", 12)]
  expect blamed_for([("Torch", 1), ("AI", 2)], slow) == "Torch"
}

test "work that's new grew by all of its time" {
  expect blamed_for([("AI", 10)], [("AI", 18), ("Save", 9)]) == "Save"
}

test "a tie goes to the work that took longer, and then to the first" {
  expect blamed_for([("a", 1), ("b", 2)], [("a", 11), ("b", 12)]) == "b"
  expect blamed_for([("a", 1), ("b", 1)], [("a", 11), ("b", 11)]) == "a"
}

test "time that no work covers is blamed on the frame itself" {
  var open = OpenFrame.new(Heading { number: 1, area: "camp", start: 0, line_number: 1 })
  open.start(0, "AI")
  open.end(11_000, "AI")
  found = stutter_of(open.finish(50_000), [("AI", 10)])
  expect found.blamed == root and found.growth(root) == 39_000 and found.excess() == 40_000
}
