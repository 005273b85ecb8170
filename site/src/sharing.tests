import test_tabs { css, open_tab, role }
import ./pages { copy_link, open_with, saved_plan, sharp_roof, slings }

with test_tabs

fn link_to_roof() -> Text { copy_link(open_with(sharp_roof())) }

test "a link opens the same route for a friend, and a reload keeps their changes" {
  friend = open_tab(link_to_roof(), browser: "friend")
  expect saved_plan(friend) == sharp_roof() and friend.count(role(:dialog)) == 0
  friend.click("120 cm on bolt 1")
  friend.reload()
  expect slings(friend) == ["120", "18"] and friend.count(role(:dialog)) == 0
}

test "a link doesn't replace someone's own route unless they agree" {
  link = link_to_roof()
  friend = open_tab("/", browser: "friend")
  friend.click("Remove bolt 1")
  friend.visit(link)
  expect friend.count(role(:dialog)) == 1
  friend.click("Keep mine")
  expect slings(friend).size == 5

  friend.visit(link)
  friend.click("Open it")
  expect saved_plan(friend) == sharp_roof()
}

test "a link that has been cut short is refused" {
  friend = open_tab(link_to_roof().first_bytes(120), browser: "friend")
  expect friend.has_text(css(".toast"), "That link is damaged") and slings(friend).size == 6
}
