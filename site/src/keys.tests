import test_tabs { css, open_tab }
import ./pages {
  drag, hold_and_move, open_with, point_at, saved_plan, sharp_roof, shows_handle, slings, worst,
}
import ./rules/fixtures { curtain, plan_of, stalactite }
import ./rules/geometry { Point }

with test_tabs

test "the arrow keys move a bolt along the face, round a corner and past another bolt" {
  tab = open_with(sharp_roof())
  tab.press_in("Bolt 1, 3.0 m up", "down")
  expect shows_handle(tab, "Bolt 1, 2.9 m up")

  // It's 1.1 m to the roof and 3 m along it, so 7 m takes it 2.9 m above the lip.
  for _ in 0..14 { tab.press("shift+up") }
  expect tab.is_focused("Bolt 2, 6.9 m up") and shows_handle(tab, "Bolt 1, 6.0 m up")
}

test "the arrow keys move a corner and the belayer" {
  tab = open_with(sharp_roof())
  tab.press("r")
  tab.press_in("Corner 3, 4.0 m up", "shift+up")
  tab.press("right")
  expect saved_plan(tab).cliff.corners[2].at == Point { x: 5100, y: 4500 }
  tab.press_in("Belayer, 0.5 m from the foot", "shift+right")
  expect shows_handle(tab, "Belayer, 1.0 m from the foot")
}

test "the arrow keys take the belayer under hanging rock, and out again" {
  tab = open_with(plan_of(curtain, [], belay_x: 6000))
  tab.press_in("Belayer, 4.0 m from the foot", "left")
  expect shows_handle(tab, "Belayer, 2.4 m from the foot")
  tab.press("right")
  expect shows_handle(tab, "Belayer, 4.0 m from the foot")
}

test "a key or a drag takes the belayer in past a stalactite" {
  tab = open_with(plan_of(stalactite, [], belay_x: 4950))
  tab.press_in("Belayer, 2.5 m from the foot", "left")
  expect tab.attribute(css(".belayer"), "transform") == "translate(465 -110)"
  tab.click("Undo")
  drag(tab, [(5700, 1000), (5200, 1000), (4250, 1000)])
  expect shows_handle(tab, "Belayer, 1.0 m from the foot")
}

test "Add a bolt fills the widest gap, and Delete removes it but not a second one" {
  tab = open_with(sharp_roof())
  tab.click("Add a bolt")
  expect tab.is_focused("Bolt 2, 4.0 m up") and slings(tab) == ["18", "120", "18"]
  tab.press("delete")
  tab.press("delete")
  expect saved_plan(tab) == sharp_roof()
  tab.press("ctrl+z")
  expect slings(tab).size == 3
  tab.press("ctrl+shift+z")
  expect slings(tab).size == 2
}

test "a corner is marked sharp by its switch or by S" {
  tab = open_with(sharp_roof())
  tab.click("Shape the rock")
  tab.focus("Corner 2, 4.0 m up")
  expect not tab.is_checked("Sharp edge")
  tab.click("Sharp edge")
  expect saved_plan(tab).cliff.corners[1].is_sharp and tab.count(css(".sharp-sign")) == 2
  tab.press("s")
  expect not tab.is_checked("Sharp edge") and tab.count(css(".sharp-sign")) == 1
}

test "corners are added and removed, but the foot and the anchor stay" {
  tab = open_with(sharp_roof())
  tab.click("Shape the rock")
  tab.focus("Corner 1, 0.0 m up")
  expect tab.is_disabled("Remove")
  tab.press("delete")
  tab.click("Add one after")
  expect tab.is_focused("Corner 2, 2.0 m up")
  tab.click("Remove")
  expect saved_plan(tab) == sharp_roof()

  tab.focus("Corner 4, 8.0 m up")
  expect tab.is_disabled("Remove") and tab.is_disabled("Add one after")
}

test "a selected corner that Undo takes away is no longer selected" {
  tab = open_with(sharp_roof())
  tab.press("r")
  tab.focus("Corner 3, 4.0 m up")
  tab.click("Add one after")
  tab.focus("Corner 5, 8.0 m up")
  tab.click("Undo")
  tab.press("s")
  expect not tab.is_visible("Sharp edge") and saved_plan(tab) == sharp_roof()
}

test "Delete doesn't remove the neighbor of a corner that Undo took away" {
  tab = open_with(sharp_roof())
  tab.press("r")
  tab.focus("Corner 2, 4.0 m up")
  tab.click("Add one after")
  tab.click("Undo")
  tab.press("delete")
  expect saved_plan(tab) == sharp_roof()
}

test "when Undo or Redo renumbers the corners, no other corner becomes the selected one" {
  tab = open_with(plan_of([(2000, 0), (2000, 2000), (2000, 4000), (2000, 8000)], []))
  tab.press("r")
  tab.focus("Corner 1, 0.0 m up")
  tab.click("Add one after")
  for corner in 0..3 {
    for button in ["Undo", "Redo"] {
      tab.focus(css("#corner-{corner}"))
      picked = tab.texts(css(".corner-card small"))
      expect picked.size == 1
      tab.click(button)
      expect tab.texts(css(".corner-card small")).all(height => picked.has(height))
    }
  }
}

test "Escape or Undo in the middle of a drag puts the bolt back, and it stays there" {
  tab = open_with(sharp_roof())
  tab.click("120 cm on bolt 2")
  hold_and_move(tab, [(2020, 3000), (2020, 2000)])
  tab.press(each("escape", "ctrl+z"))
  point_at(tab, 2020, 1500)
  tab.pointer_up()
  expect shows_handle(tab, "Bolt 1, 3.0 m up") and slings(tab) == ["18", "120"]
}

test "a bolt that has been clicked hears the keys" {
  tab = open_with(sharp_roof())
  drag(tab, [(2020, 3000)])
  tab.press("up")
  expect shows_handle(tab, "Bolt 1, 3.1 m up")
}

test "Backspace removes a bolt, and Ctrl+Z and Ctrl+Y undo and redo that" {
  tab = open_tab("/")
  tab.press_in("Bolt 3, 7.8 m up", "backspace")
  expect slings(tab).size == 5 and worst(tab) == "5.8 kg"
  for (keys, figure) in [("ctrl+z", "9.0 kg"), ("ctrl+y", "5.8 kg"), ("ctrl+z", "9.0 kg")] {
    tab.press(keys)
    expect worst(tab) == figure
  }
}

test "Backspace removes the selected bolt even while the Start from menu is open" {
  tab = open_tab("/")
  tab.focus("Bolt 3, 7.8 m up")
  tab.click("Start from")
  expect tab.is_visible("Blank wall")
  tab.press("backspace")
  expect slings(tab).size == 5
}

test "Escape lets go of a bolt, so Delete then removes nothing" {
  tab = open_tab("/")
  tab.focus("Bolt 3, 7.8 m up")
  expect tab.count(css(".handle.selected")) == 1
  tab.press("escape")
  tab.press("delete")
  expect slings(tab).size == 6 and tab.is_disabled("Undo")
}

test "R chooses Shape the rock, and B goes back to Place bolts" {
  tab = open_tab("/")
  for (key, tool) in [("r", "Shape the rock"), ("b", "Place bolts")] {
    tab.press(key)
    expect tab.texts(css(".tools [aria-selected=true]")) == [tool]
  }
}
