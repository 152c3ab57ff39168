import ./samples { on_time, only_render }
import ./screen { Screen }

test between {
  "", "Load", " ◀", 9, :right_edge     => "Load ◀"
  "", "Load", " ◀", 5, :right_edge     => "Lo… ◀"
  "", "Load", " ◀", 2, :right_edge     => " ◀"
  "", "Load", " ◀", 2, :ellipsis       => "… ◀"
  "", "読み込み", " ◀", 6, :right_edge => "読…  ◀"
  "", "読み込み", " ◀", 6, :ellipsis   => "読… ◀"
}

test "a long path keeps its innermost names" {
  names: List<Text> = ["Update", "World", "Camp", "Fire"]
  expect path(names, 28) == "Update > World > Camp > Fire"
  expect path(names, 15) == "… > Camp > Fire"
  expect path(names, 0) == "… > Fire"
}

test "only names are ever cut short" (digits: u8, name_size: u8, depth: u8, spare_columns: u8) {
  var screen = Screen.new(80 + Int(spare_columns) % 60)
  screen.stutter("Save", 10)
  _ = screen.render()

  ms = 20 * 10.pow(Int(digits) % 11)
  screen.stutter("Tick/".repeat(Int(depth) % 12) + "x".repeat(1 + Int(name_size) % 80), ms)
  text = screen.press("")
  expect text.contains(" ◀ 1 {ms}.0 {ms}.0 0.0 +{ms}.0")
  expect text.contains(" 1 {wording.span((ms + 10) * 1ms)} {wording.span(ms * 1ms)} -")
}

test "the times of a long freeze aren't cut short" {
  var screen = Screen.new()
  screen.stutter("Load", 12_345)
  expect screen.press("").contains("Load ◀ 1 12345.0 12345.0 0.0 +12345.0")
}

test "a long name doesn't push out the mark of blame" {
  var screen = Screen.new()
  screen.stutter("World/Tick/NavigationSystem::RebuildDirtyTiles", 30)
  expect screen.press("").contains("… ◀ 1 30.0 30.0")
}

test "the mark of blame stays when there's no room for any of the name" {
  var screen = Screen.new(47)
  screen.stutter("Load", 30)
  expect screen.press("").contains("│ ◀ 1 30.0 30.0")
}

test "the color of blame ends at its mark" {
  var screen = Screen.new()
  screen.stutter("Load", 30)
  expect screen.render().runs().any(row => row.any(run => run.text == "  Load ◀"))
}

test "a long name doesn't push out the mark of a wait" {
  name = "Renderer::WaitForTheNextVerticalBlankOfTheDisplay"
  var screen = Screen.with_vsync([name], [("Render/{name}", 40), (name, 1)])
  text = screen.press("")
  expect text.contains("A … > Renderer::") and text.contains("… (wait) 10 41.0 ms")
  expect text.contains("… (wait) ◀ 1 40.0") and text.contains("… (wait) 1 1.0")
}

test "a long name doesn't push out an unjudged area's numbers" {
  var screen = Screen.new()
  screen.log.draw(1, [("Load", 2000)], "Levels/Keep/".repeat(10))
  text = screen.press("b")
  expect text.contains("…: 1 frame, the longest is frame 41 at 2.0 s")
  expect text.contains("None are broken.")
}

test "with waits named, a long area doesn't push out the rest of the graph's title" {
  var screen = Screen.with_empty_log(waits: ["Vsync"])
  screen.log.draw(30, on_time, "Levels/Keep/".repeat(10))
  expect screen.press("").contains("…, usually 16.0 ms (13.0 busy) · 16 frames per bar ╮")
}

test "a long area fills the graph's title, unless waits are named" {
  (waits, title) = each<(List<Text>, Text)>(
    ([], "{"x".repeat(68)}…"),
    (["Render"], "{"x".repeat(20)}…, usually 16.0 ms (0.0 busy) · 16 frames per bar"),
  )
  var screen = Screen.with_empty_log(waits: waits)
  screen.log.draw(40, only_render, "x".repeat(100))
  expect screen.render().text().lines()[1] == "╭ Now in {title} ╮"
}
