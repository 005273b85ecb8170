// What a line of the advice says: its swap, the edges that it clears, and its warning.
import test_tabs { BrowserTab, css, open_tab, wait }
import ../pages { changes, open_with, report, results, sharp_roof, slings, stage_drag, worst }
import ../rules/fixtures { plan_of, with_kit, with_one_long_sling }
import ../rules/plan { Plan }

with test_tabs

test "a swap says where the sling comes from" {
  tab = open_with(sharp_roof())
  tab.click("120 cm on bolt 2")
  expect changes(tab) == ["Bolt 1: 18 → 120 cm, swapped with bolt 2"]
  tab.click("Apply")
  expect slings(tab) == ["120", "18"]
}

test "a line that's said to clear a sharp edge does so" {
  set_time_limit(120s)
  tab = open_tab("/")
  wait(1s)
  expect tab.texts(css(".clears"))
    == ["Clears the sharp edge at 13.9 m", "Clears the sharp edge at 7.7 m"]
  expect report(tab).size == 2
  tab.click("Apply all")
  expect tab.is_visible("Nothing touches an edge that's marked sharp.")
}

// The stages that have a sharp edge, from the top down.
fn sharp_stages(tab: BrowserTab) -> List<Text> {
  tab.texts(css(".stages td:has(.sharp) .row-link"))
}

test "a sling that brings a listed sharp edge into another stage gives way to the next best" {
  corners = [
    (4000, 0), (5800, 2200), (4500, 3400), (5600, 5400), (6200, 7100), (6500, 5700), (7500, 8900),
  ]
  tab = open_with(with_one_long_sling(corners, [1000, 2200, 3200, 4500, 5600], sharp: 3))
  expect worst(tab) == "7.2 kg" and sharp_stages(tab) == ["Bolt 4"]
  expect changes(tab) == ["Bolt 2: 18 → 120 cm"] and results(tab) == ["5.4 kg"]
  expect tab.texts(css(".clears")) == ["Clears the sharp edge at 5.4 m"]

  tab.click("120 cm on bolt 4")
  expect sharp_stages(tab) == ["Bolt 5", "Bolt 4"]
}

test "if the only sling that helps brings a sharp edge into another stage, the page says so" {
  corners = [
    (4000, 0), (4400, 1200), (4100, 3500), (4400, 5100), (3700, 6300), (8600, 8900), (4900, 11_400),
  ]
  tab = open_with(with_one_long_sling(corners, [1900, 3200, 4300, 4900, 5500], sharp: 3))
  expect changes(tab).is_empty() and not sharp_stages(tab).has("Bolt 4")
  expect tab.has_text(
    css(".suggestions"),
    "without bringing a sharp edge into a stage that's now clear of it.",
  )

  tab.click("120 cm on bolt 3")
  expect sharp_stages(tab).has("Bolt 4")
}

fn costly_swap() -> Plan {
  corners = [
    (4000, 0), (4400, 600), (6800, 3000), (4600, 3600), (7400, 6500), (6000, 6600), (7300, 9600),
  ]
  with_one_long_sling(corners, [1600, 2400, 3500, 4700, 5700], long_at: 4700)
}

test "a suggestion names the stage that it makes heavier, with the figures that the stage shows" {
  tab = open_with(costly_swap())
  expect changes(tab) == ["Bolt 2: 18 → 120 cm, swapped with bolt 4"]
  expect results(tab) == ["7.7 kg"]
  expect tab.texts(css(".heavier")) == ["Heavier at bolt 5: 4.5 kg → 7.4 kg"]
  expect stage_drag(tab, "Bolt 5") == "4.5 kg"
  tab.click("Apply")
  expect stage_drag(tab, "Bolt 5") == "7.4 kg"
}

test "of two stages that rise alike, the warning names the earlier" {
  var plan = costly_swap()
  _ = plan.add_bolt(5700)
  tab = open_with(plan)
  wait(1s)
  expect tab.texts(css(".heavier")) == ["Heavier at bolt 5: 4.5 kg → 7.4 kg"]
  tab.click("Apply")
  expect stage_drag(tab, "Bolt 6") == "7.4 kg" and stage_drag(tab, "Bolt 5") == "7.4 kg"
}

// The anchor starts at 3.2 kg, so the second suggestion only adds 0.4 kg to that.
test "a later suggestion's warning starts from what the earlier ones leave" {
  corners = [(6752, 0), (8886, 3789), (692, 7994), (6616, 9947), (3645, 10_606), (6449, 15_500)]
  plan = plan_of(corners, [(1543, :cm30), (3567, :cm180)], belay_x: 2936)
  tab = open_with(with_kit(plan, [0, 3, 1, 1, 1]))
  expect changes(tab).size == 2 and stage_drag(tab, "Anchor") == "3.2 kg"
  expect tab.texts(css("li:nth-child(2) .heavier")) == ["Heavier at the anchor: 2.6 kg → 3.6 kg"]
  tab.click("Apply")
  expect changes(tab).size == 1 and stage_drag(tab, "Anchor") == "2.6 kg"
  tab.click("Apply")
  expect stage_drag(tab, "Anchor") == "3.6 kg"
}

test "a rise of about 350 g gets no warning" {
  corners = [(4000, 0), (4200, 1700), (6300, 5100), (4700, 6500), (7000, 9300)]
  tab = open_with(with_one_long_sling(corners, [1300, 1900, 3200], long_at: 1300))
  expect changes(tab) == ["Bolt 3: 18 → 120 cm, swapped with bolt 1"]
  expect results(tab) == ["1.5 kg"] and tab.count(css(".heavier")) == 0
}

test "the warning fits on one line of a phone" {
  tab = open_with(costly_swap())
  tab.resize(320, 700)
  wait(1s)
  box = tab.bounding_box(css(".heavier"))
  expect box.height < 25.0 and box.x >= 0.0 and box.x + box.width <= 320.0
  expect not tab.overflows_horizontally(css(".heavier"))
}
