// But for README.md's example, the figures here were worked out apart from the page, by trying
// every angle of each sling and then applying the capstan equation.
import test_tabs { css, open_tab, wait }
import ./pages {
  advice_lines, column, drags, hold_and_move, open_with, report, sharp_roof, use_lines, worst,
}
import ./rules/fixtures { blind_crack, plan_of, stalactite, wall }

with test_tabs

test "the first screen has a rope through six slings" {
  tab = open_tab("/")
  expect tab.count(css(".rope")) == 1 and tab.count(css(".sling")) == 6
}

test "each stage has its height, its bends and its drag" {
  tab = open_with(sharp_roof())
  expect column(tab, ".stages", 1) == ["Anchor", "Bolt 2", "Bolt 1"]
  expect column(tab, ".stages", 2) == ["8.0 m", "6.0 m", "3.0 m"]
  expect column(tab, ".stages", 3) == ["143°", "138°", "0°"]
  expect column(tab, ".stages", 4) == ["1.8 kg", "1.6 kg", "0.6 kg"]
  expect tab.texts(css(".figure > *"))
    == ["1.8 kg", "to pull up rope at the anchor. With no friction it would be 0.9 kg."]

  tab.click("120 cm on bolt 1")
  expect column(tab, ".stages", 4) == ["1.4 kg", "1.2 kg", "0.6 kg"]
}

// At the bolt, the rope bends 56° over the ledge's lip. It has come off again by the anchor.
test "the worst drag may be lower down than the anchor" {
  ledge = [(4000, 0), (4000, 3000), (2000, 3000), (2000, 3900), (5000, 4800)]
  tab = open_with(plan_of(ledge, [(1500, :cm180)], belay_x: 4500))
  expect column(tab, ".stages", 4) == ["0.7 kg", "1.1 kg"]
  expect tab.texts(css(".figure > *"))
    == ["1.1 kg", "to pull up rope at bolt 1. With no friction it would be 0.6 kg."]
}

// The drags are 1,843, 1,647 and 613 g.
test "each stage's bar is its share of the worst drag" {
  tab = open_with(sharp_roof())
  widths = tab.bounding_boxes(css(".stages .bar")).map(box => box.width)
  expect (widths[1] / widths[0]).is_near(0.89, 0.02) and (widths[2] / widths[0]).is_near(0.33, 0.02)
}

test "the picture and the list give the same bends, for wherever the leader is" {
  tab = open_with(sharp_roof())
  expect tab.texts(css(".bend-label.sharp_rock")) == ["64° +85%"]
  expect tab.texts(css(".bend-label.carabiner")) == ["79° +32%"]

  tab.click("Bolt 2")
  expect tab.texts(css(".now > *")) == ["At bolt 2", "1.6 kg"]
  expect tab.texts(css(".bend-label")) == ["59° +76%", "79° +32%"]
  tab.click("Bends in the rope")
  expect column(tab, ".bends", 1) == ["Sharp edge at 4.0 m", "Clip 1"]
  expect column(tab, ".bends", 2) == ["59°", "79°"] and column(tab, ".bends", 3) == ["+76%", "+32%"]
}

test "the rope is drawn through its clips and round the lip" {
  tab = open_with(sharp_roof())
  tab.click("Bolt 2")
  expect tab.attribute(css(".rope"), "points") == "250,-110 217.3,-290.4 501.4,-398.6 537.6,-598.9"
  expect tab.attribute(css(".sling"), "points") == "202.1,-298.9 217.3,-290.4"
  expect tab.count(css(".stretch")) == 3
}

test "a sharp edge is still reported while the leader is shown below it" {
  tab = open_with(sharp_roof())
  tab.click("Bolt 1")
  expect report(tab) == ["At 4.0 m, first on the way to bolt 2"]
  expect tab.count(css(".stages .sharp")) == 2
  expect tab.count(css(".ring.sharp")) == 1 and tab.count(css(".ring.touching")) == 0

  tab.click("Show the contact at 4.0 m")
  expect tab.count(css(".ring.touching")) == 1
    and tab.texts(css(".now span")) == ["Climbing to bolt 2"]
}

test "a brief contact in a crack is reported, and can be shown" {
  tab = open_with(blind_crack())
  expect report(tab) == ["At 8.9 m, first on the way to bolt 5"]
  expect tab.count(css(".stages .sharp")) == 1
  tab.click("Show the contact at 8.9 m")
  expect tab.count(css(".ring.touching")) == 1
}

test "an edge that isn't marked sharp only rubs" {
  tab = open_with(sharp_roof())
  tab.click("Shape the rock")
  tab.press_in("Corner 3, 4.0 m up", "s")
  expect tab.is_visible("No edge is marked sharp.") and tab.count(css(".sharp-report")) == 0
  expect tab.count(css(".ring.rubbing")) == 1 and tab.texts(css(".bend-label.rock")) == ["64° +85%"]

  tab.press_in("Corner 2, 4.0 m up", "s")
  expect tab.is_visible("Nothing touches an edge that's marked sharp.")
}

test "the figures follow a bolt while it's being dragged" {
  tab = open_with(sharp_roof())
  hold_and_move(tab, [(2020, 3000), (2020, 2000)])
  expect column(tab, ".stages", 2) == ["8.0 m", "6.0 m", "2.0 m"]
}

test "a belayer whose head would be in a stalactite stands beyond it, and the rope starts there" {
  (wanted, drawn) = each((4950, "545"), (3800, "380"))
  tab = open_with(plan_of(stalactite, [(1500, :cm18)], belay_x: wanted))
  expect tab.attribute(css(".belayer"), "transform") == "translate({drawn} -110)"
  expect tab.attribute(css(".rope"), "points")?.starts_with("{drawn},-110 ") == true
}

test "a route with no bolts has one stage and no bends" {
  tab = open_with(plan_of(wall, []))
  expect column(tab, ".stages", 4) == ["1.0 kg"]
  tab.click("Bends in the rope")
  expect tab.is_visible("The rope runs straight to the leader.")
}

test "the help gives the model's figures, and keys that are pressed in it change nothing" {
  tab = open_with(sharp_roof())
  tab.focus("Bolt 1, 3.0 m up")
  tab.click("How it works")
  expect tab.has_text(css("dialog"), "μ is 0.2 for a carabiner or 0.55 for rock")
  tab.press("delete")
  tab.click("Close")
  expect tab.count(css("dialog")) == 0 and tab.is_disabled("Undo")
}

test "the page fits a phone and a tablet" {
  tab = open_with(sharp_roof())
  tab.resize(each(360, 820), 800)
  wait(1s)
  expect not tab.overflows_horizontally(css("html"))
    and not tab.overflows_horizontally(css(".stages"))
}

test "clicking about at random breaks nothing" {
  set_time_limit(180s)
  tab = open_with(sharp_roof())
  tab.run_random_steps(60)
  expect tab.count(css(".rope")) == 1
}

test "README.md's worked example runs as it's shown" {
  tab = open_tab("/")
  route = "corner 0 0; bolt 3; corner 5 0; bolt 0.5; corner 5.5 2 sharp; bolt 2; corner 12 2"
  use_lines(tab, "{route}; kit 3 0 1 1 0")
  expect drags(tab) == ["0.6 kg", "0.8 kg", "2.0 kg", "2.4 kg"] and worst(tab) == "2.4 kg"
  expect report(tab) == ["At 5.5 m, first on the way to bolt 3"]
  expect advice_lines(tab) == ["2: 18 → 120 (1.7)", "1: 18 → 60 (1.5)"]
  tab.click("Apply all")
  expect worst(tab) == "1.5 kg" and report(tab) == ["At 5.5 m, first on the way to bolt 3"]
}
