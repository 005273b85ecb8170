import test_tabs { BrowserTab, css, open_tab, wait }
import ./pages { use_lines }

// A tufa with a flat bottom. Its outer corner is sharp and 5 m up, and this is its inner one.
fn open_tufa(inner_corner: Str) -> BrowserTab {
  tab = open_tab("/")
  below = "corner 0 0 / bolt 5.5 / corner 6 0 / corner 6 1"
  above = "corner 5 1.5 sharp / bolt 1 / corner 10 1.5 / belayer 1.5 / kit 2 0 0 1 0"
  use_lines(tab, "{below} / {inner_corner} / {above}")
  tab.click("Bends in the rope")
  wait(1s)
  tab
}

fn report(tab: BrowserTab) -> List<Text> { tab.texts(css(".sharp-report li span")) }
fn bends(tab: BrowserTab) -> List<Text> { tab.texts(css(".bends tbody td:nth-child(1)")) }

test "two sharp edges whose heights read the same are told apart by their corners" with test_tabs {
  tab = open_tufa(each("corner 5 1 sharp", "corner 5.04 1 sharp"))
  expect report(tab) == [
    "At 5.0 m (corner 5), first on the way to bolt 2",
    "At 5.0 m (corner 4), first on the way to bolt 2",
  ]
  expect tab.is_visible("Show the contact at 5.0 m (corner 5)")
  expect tab.is_visible("Show the contact at 5.0 m (corner 4)")
  expect tab.texts(css(".clears")) == ["Clears the sharp edge at 5.0 m (corner 4)"]
}

test "an edge keeps its corner's number in the bends, and once the other is clear" with test_tabs {
  tab = open_tufa("corner 5 1 sharp")
  expect bends(tab)
    == ["Sharp edge at 5.0 m (corner 5)", "Sharp edge at 5.0 m (corner 4)", "Clip 1"]
  expect tab.texts(css(".bends tbody td:nth-child(2)"))[..2] == ["86°", "24°"]
  expect tab.texts(css(".change")) == ["Bolt 1: 18 → 120 cm"]
  expect tab.texts(css(".result")) == ["2.2 kg"]
  tab.click("Apply")
  expect report(tab) == ["At 5.0 m (corner 5), first on the way to bolt 2"]
}

test "sharp edges whose heights read differently have no number" with test_tabs {
  tab = open_tufa("corner 5.1 1 sharp")
  expect report(tab)
    == ["At 5.0 m, first on the way to bolt 2", "At 5.1 m, first on the way to bolt 2"]
  expect bends(tab)[..2] == ["Sharp edge at 5.0 m", "Sharp edge at 5.1 m"]
  expect tab.texts(css(".clears")) == ["Clears the sharp edge at 5.1 m"]
}

test "nor do two edges at one height, if only one is sharp" with test_tabs {
  tab = open_tufa("corner 5 1")
  expect report(tab) == ["At 5.0 m, first on the way to bolt 2"]
  expect bends(tab)[..2] == ["Sharp edge at 5.0 m", "Edge at 5.0 m"]
}
