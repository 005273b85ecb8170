import test_tabs { BrowserTab, css, open_tab }
import ../pages { open_with, saved_plan, use_lines }
import ../rules/fixtures { plan_of, wall }
import ../rules/kit { Sling }

with test_tabs

fn expect_refused(tab: BrowserTab, button: Str, message: Str) {
  before = saved_plan(tab)
  tab.click(button)
  expect tab.has_text(css(".toast"), message)
  expect saved_plan(tab) == before and tab.is_disabled("Undo")
}

test "a 25th bolt is refused, though there's a spare sling" {
  tab = open_with(plan_of(wall, List.filled_by(24, i => (40 * i, Sling.all[i % 2]))))
  expect_refused(tab, "Add a bolt", "The route has as many bolts as the sketch can hold.")
}

test "a 61st corner is refused" {
  tab = open_with(plan_of(List.filled_by(60, i => (2000, 600 * i)), []))
  tab.click("Shape the rock")
  tab.focus("Corner 2, 0.6 m up")
  expect_refused(tab, "Add one after", "The cliff has as many corners as the sketch can hold.")
}

test "a corner isn't removed if the rock would then cross itself" {
  tab = open_tab("/")
  use_lines(tab, "corner 0 0; corner 6 0; corner 6 4; corner 3 4; corner 3 5; corner 8 5")

  // This leaves nothing to undo.
  tab.reload()
  tab.click("Shape the rock")
  tab.focus("Corner 5, 3.0 m up")
  expect_refused(tab, "Remove", "The rock would cross itself there, or be too thin.")
}
