// The advice on the page where the search names a bolt twice. rules/folding.tests has the rules.
import test_tabs { css, open_tab, wait }
import ../examples { Example, tufa_roof_lines }
import ../pages { advice_lines, changes, open_with, results, slings, stage_drag, worst }
import ../rules/fixtures { random_plan, with_kit, with_sling }

with test_tabs

test "a folded line's rope and button go by the folded list" {
  set_time_limit(120s)
  tab = open_tab("/")
  wait(1s)
  tab.hover(css(".suggestions li:nth-child(1) .change"))
  expect tab.count(css(".new-sling")) == 1 and tab.count(css(".new-sling.cm180")) == 1
  proposed = tab.attribute(css(".proposed"), "points")
  tab.click("Apply")
  expect slings(tab) == ["18", "18", "180", "18", "18", "18"]
  expect tab.attribute(css(".rope"), "points") == proposed
  tab.click("Undo")
  wait(1s)

  tab.click("Apply first 2")
  expect slings(tab) == ["120", "18", "180", "18", "18", "18"]
  expect worst(tab) == "3.8 kg"
  tab.click("Undo")
  expect worst(tab) == "9.0 kg" and advice_lines(tab) == tufa_roof_lines
}

test "a bolt that would get the long sling and lose it again has no line" {
  plan = with_kit(Example.ledges.plan(), [12, 0, 0, 1, 0])
  expect advice_lines(open_with(plan)) == ["1: 18 → 120 (10.5)"]
}

test "a swap stays if neither of its bolts has another line" {
  set_time_limit(120s)
  plan = with_sling(Example.long_tufa_line.plan(), 1, :cm120)
  expect advice_lines(open_with(plan)) == [
    "5: 18 → 120 (11.0)", "9: 18 → 60 (9.1)", "4: 18 → 120, swapped with bolt 1 (7.8)",
    "3: 18 → 180 (6.6)", "6: 18 → 30 (6.1)", "8: 18 → 60 (5.6)", "7: 18 → 60 (4.9)",
    "11: 18 → 30 (4.6)",
  ]
}

// In the search's own list, the last line takes 180 cm from bolt 10 and warns of the anchor again.
test "a warning goes by the folded list" {
  set_time_limit(120s)
  tab = open_with(random_plan(3838))
  expect changes(tab)[2..] == [
    "Then bolt 6: 30 → 120 cm, swapped with bolt 10",
    "Then bolt 2: 30 → 180 cm",
    "Then bolt 3: 30 → 180 cm",
  ]
  expect tab.count(css(".heavier")) == 1
  expect tab.texts(css("li:nth-child(3) .heavier")) == ["Heavier at the anchor: 6.7 kg → 11.1 kg"]
  tab.click("Apply first 3")
  expect stage_drag(tab, "Anchor") == "11.1 kg"
}

// Taking 180 cm off bolt 6 before bolt 4 has it wouldn't lower the drag.
test "in a list that's only partly folded, each line gives the drag that it promised" {
  set_time_limit(180s)
  tab = open_with(with_sling(Example.long_tufa_line.plan(), 6, :cm180))
  expect changes(tab)[1..3] == ["Then bolt 9: 18 → 60 cm", "Then bolt 3: 18 → 120 cm"]
  expect changes(tab)[5..7]
    == ["Then bolt 4: 18 → 180 cm, swapped with bolt 6", "Then bolt 6: 18 → 30 cm"]
  for i, promised in results(tab) {
    tab.click(if i == 0 { "Apply" } else { "Apply first {i + 1}" })
    expect worst(tab) == promised
    tab.click("Undo")
    wait(1s)
  }
}
