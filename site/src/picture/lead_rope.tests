import test_tabs { BrowserTab, css, open_tab, wait }
import ../pages { changes, open_with, saved_plan, sharp_roof, worst }
import ../rules/fixtures { high_ledge, plan_of, sharpened }

with test_tabs

test "the rope is green at the belayer, and red where it pulls over 8 kg" {
  tab = open_tab("/")
  expect tab.attribute(css(".rope + .stretch"), "stroke") == "#0fbd74ff"
  expect tab.attribute(css(".stretch:has(+ .carabiner)"), "stroke") == "#bd0f0fff"
}

test "pointing at a suggestion shows its rope, and changes nothing" {
  tab = open_with(sharp_roof())
  wait(1s)
  tab.hover(css(".suggestions .change"))
  expect tab.attribute(css(".new-sling"), "points") == "202.1,-298.9 298.5,-228.5"
  tab.hover(css("h1"))
  expect tab.count(css(".preview")) == 0 and saved_plan(tab) == sharp_roof()
}

fn end_of(tab: BrowserTab, line: Str) -> Text {
  (_, end) = (tab.attribute(css(line), "points") else "").cut_last(' ')
  end else panic("there's no such line")
}

// With the shorter sling, the rope only brushes the sharp edge, and it takes extra steps to find
// that.
test "a suggestion's rope ends at the leader, though its climb has other steps" {
  tab = open_with(sharpened(plan_of(high_ledge, [(3557, :cm120)], belay_x: 12_158), 4))
  expect changes(tab) == ["Bolt 1: 120 → 180 cm"]
  for place in ["Bolt 1", "Anchor", "Show the contact at 12.5 m"] {
    tab.click(place)
    tab.hover("Apply")
    expect end_of(tab, ".proposed") == end_of(tab, ".rope")
  }
}

test "a button of the advice shows its slings while it has the keyboard's focus" {
  tab = open_tab("/")
  wait(1s)
  tab.focus("Apply first 2")
  expect tab.count(css(".proposed")) == 1 and tab.count(css(".new-sling")) == 2
  expect tab.count(css(".new-sling.cm120")) == 1 and tab.count(css(".new-sling.cm180")) == 1
  expect worst(tab) == "9.0 kg"
  tab.focus("Apply all")
  expect tab.count(css(".new-sling")) == 6
  tab.focus("How it works")
  expect tab.count(css(".new-sling")) == 0
}
