import test_tabs { css, open_tab }

with test_tabs

test "the first screen has a rope through six slings" {
  tab = open_tab("/")
  expect tab.count(css(".rope")) == 1 and tab.count(css(".sling")) == 6
}
