import test_tabs { BrowserTab, css, wait }
import ./pages {
  drag, hold_and_move, open_with, point_at, saved_plan, sharp_roof, shows_handle, slings,
  store_plan,
}
import ./rules/fixtures

with test_tabs

fn open_roof() -> BrowserTab {
  tab = open_with(sharp_roof())
  tab.resize(1400, 1000)
  tab
}

test "a bolt slides along the rock, and the whole drag is one step to undo" {
  tab = open_roof()
  drag(tab, [(2020, 3000), (2600, 2500), (3000, 2000)])
  expect shows_handle(tab, "Bolt 1, 2.0 m up")
  tab.click("Undo")
  expect shows_handle(tab, "Bolt 1, 3.0 m up") and tab.is_disabled("Undo")
}

test "a bolt that's dragged past another keeps its sling, and they swap numbers" {
  tab = open_roof()
  tab.click("120 cm on bolt 1")
  drag(tab, [(2020, 3000), (5500, 5000), (5500, 7000)])
  expect shows_handle(tab, "Bolt 1, 6.0 m up") and shows_handle(tab, "Bolt 2, 7.0 m up")
  expect slings(tab) == ["18", "120"]
}

test "a click on a bolt selects it and changes nothing" {
  tab = open_roof()
  drag(tab, [(2020, 3000), (2020, 3025)])
  expect tab.texts(css(".bolts .selected .number-disc")) == ["1"] and tab.is_disabled("Undo")
}

test "a click on the face adds a bolt while there's a spare sling" {
  tab = open_roof()
  drag(tab, [(3500, 3950)])
  expect shows_handle(tab, "Bolt 2, 4.0 m up") and slings(tab) == ["18", "120", "18"]
  drag(tab, [(5050, 7300)])
  expect slings(tab).size == 3 and tab.has_text(css(".toast"), "There's no spare sling")
}

test "a click in the open air does nothing" {
  tab = open_roof()
  drag(tab, [(9000, 9000), (9500, 9000)])
  expect tab.is_disabled("Undo")
}

test "the belayer can be dragged away from the wall" {
  tab = open_roof()
  drag(tab, [(2800, 1000), (6800, 3000)])
  expect (saved_plan(tab).belay_x - 6500).abs() < 40
}

test "a corner is dragged with its bolts, and stops where the rock would cross itself" {
  tab = open_roof()
  tab.click("Shape the rock")
  drag(tab, [(2000, 4000), (2000, 3200), (7000, 6000)])
  expect shows_handle(tab, "Corner 2, 3.2 m up") and shows_handle(tab, "Bolt 1, 2.4 m up")
}

test "a new corner is pulled from the middle of a side" {
  tab = open_roof()
  tab.click("Shape the rock")
  drag(tab, [(3500, 4000), (3500, 2500)])
  expect shows_handle(tab, "Corner 3, 2.5 m up") and shows_handle(tab, "Corner 5, 8.0 m up")
  tab.click("Undo")
  expect saved_plan(tab) == sharp_roof()
}

test "a drag is dropped if another tab changes the plan meanwhile" {
  tab = open_roof()
  hold_and_move(tab, [(2020, 3000), (2020, 2000)])
  var other = sharp_roof()
  other.remove_bolt(0)
  store_plan(tab, other)
  point_at(tab, 2020, 1500)
  tab.pointer_up()
  expect saved_plan(tab) == other
}

test "a bolt follows the pointer when the picture is zoomed" {
  tab = open_with(fixtures.plan_of(fixtures.roof, [(2600, :cm18)]))
  tab.resize(1400, 1000)
  tab.click("Zoom in")
  wait(1s)
  drag(tab, [(5020, 6400), (5020, 7500)])
  expect shows_handle(tab, "Bolt 1, 7.5 m up")
}
