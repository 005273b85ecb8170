// Working out the advice as the route changes, and following it.
import test_tabs { BrowserTab, css, open_tab, wait }
import ./examples { tufa_roof_lines }
import ./pages {
  advice_lines, changes, open_with, report, results, sharp_roof, slings, use_lines, worst,
}

with test_tabs

test "the spare sling is suggested, with the drag that it then gives" {
  tab = open_with(sharp_roof())
  expect changes(tab) == ["Bolt 1: 18 → 120 cm"] and results(tab) == ["1.4 kg"]
  tab.click("Apply")
  expect slings(tab) == ["120", "18"] and worst(tab) == "1.4 kg"
  expect changes(tab).is_empty() and tab.has_text(css(".suggestions"), "There's no bolt where")
}

test "the suggestions follow the kit" {
  tab = open_with(sharp_roof())
  tab.click("One fewer 120 cm sling")
  expect changes(tab).is_empty()
  tab.click("One more 60 cm sling")
  expect changes(tab) == ["Bolt 1: 18 → 60 cm"]
}

test "advice for an earlier plan can't be applied" {
  tab = open_with(sharp_roof())
  expect changes(tab).size == 1 and tab.is_enabled("Apply")
  tab.click("Remove bolt 2")
  expect tab.is_disabled("Apply")
  wait(1s)
  tab.click("Apply")
  expect slings(tab) == ["120"]
}

test "each line on Tufa roof gives the drag that it promised, and Apply all is one step" {
  set_time_limit(120s)
  tab = open_tab("/")
  (count, start) = (changes(tab).size, worst(tab))
  promised = results(tab)
  expect count > 2

  tab.click("Apply first 2")
  expect worst(tab) == promised[1] and changes(tab).size == count - 2
  tab.click("Undo")
  wait(1s)
  tab.click("Apply all")
  expect worst(tab) == promised[count - 1] and changes(tab).is_empty()
  tab.click("Undo")
  expect worst(tab) == start
}

// Dozens of changes look promising on it, and none passes. test/stalls.mjs times it.
const route_a: Str = embed "../../test/route_a.txt"

fn is_searching(tab: BrowserTab) -> Bool {
  tab.attribute(css(".suggestions"), "aria-busy") == "true"
}

// The search begins after 100 ms, and the page's clock only moves on in its pauses.
fn start_long_search() -> BrowserTab {
  tab = open_tab("/")
  use_lines(tab, route_a)
  wait(110ms)
  expect is_searching(tab) and worst(tab) == "3.8 kg"
  tab
}

test "a long search pauses, and goes on to find that no sling helps" {
  set_time_limit(300s)
  tab = start_long_search()
  expect report(tab).size == 10
  expect changes(tab).is_empty() and not is_searching(tab)
  expect tab.has_text(css(".suggestions"), "There's no bolt where a longer sling")
}

test "Undo during a long search brings back the last route, with its own advice" {
  set_time_limit(120s)
  tab = start_long_search()
  tab.click("Undo")
  expect worst(tab) == "9.0 kg" and advice_lines(tab) == tufa_roof_lines
  expect not is_searching(tab)
}
