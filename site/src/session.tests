import json
import test_tabs { css, open_tab, role, wait }
import ./pages { drags, open_with, open_with_text, saved_plan, sharp_roof, slings, start_from }

with test_tabs

test "a sling is taken from the kit, and goes back when its bolt is removed" {
  tab = open_with(sharp_roof())
  tab.click("120 cm on bolt 1")
  expect slings(tab) == ["120", "18"]
  expect tab.texts(css(".kit small")) == ["1 spare", "0 spare", "0 spare", "0 spare", "0 spare"]

  tab.click("Remove bolt 1")
  expect slings(tab) == ["18"]
  expect tab.texts(css(".kit small")) == ["1 spare", "0 spare", "0 spare", "1 spare", "0 spare"]
  expect tab.texts(css(".kit .count")) == ["2", "0", "0", "1", "0"]
}

test "a sling that isn't in the kit is refused until it's added" {
  tab = open_with(sharp_roof())
  tab.click("60 cm on bolt 2")
  expect slings(tab) == ["18", "18"] and tab.has_text(css(".toast"), "There's no spare sling")
  expect tab.is_disabled("Undo")

  tab.click("One more 60 cm sling")
  tab.click("60 cm on bolt 2")
  expect slings(tab) == ["18", "60"]
}

test "a sling that's on a bolt can't be taken out of the kit" {
  tab = open_with(sharp_roof())
  tab.click("One fewer 18 cm sling")
  tab.click("One fewer 120 cm sling")
  expect tab.texts(css(".kit .count")) == ["2", "0", "0", "0", "0"]
  expect tab.has_text(css(".toast"), "Those slings are all on bolts.")
}

test "changes can be undone and redone, and choosing the same sling again isn't one" {
  tab = open_with(sharp_roof())
  tab.click("120 cm on bolt 1")
  tab.click("120 cm on bolt 1")
  start_from(tab, "Blank wall")
  tab.click("Open it")
  expect slings(tab).is_empty() and tab.is_visible("There are no bolts yet.")

  tab.click("Undo")
  expect slings(tab) == ["120", "18"]
  tab.click("Undo")
  expect slings(tab) == ["18", "18"] and tab.is_disabled("Undo")
  tab.click("Redo")
  expect slings(tab) == ["120", "18"]
}

test "an example doesn't replace someone's own route unless they agree" {
  tab = open_with(sharp_roof())
  start_from(tab, "Blank wall")
  tab.reload()
  expect slings(tab) == ["18", "18"]
}

test "one example gives way to another without a question" {
  tab = open_tab("/")
  for title in ["Ledges", "Blank wall"] { start_from(tab, title) }
  expect saved_plan(tab) == Example.blank_wall.plan() and tab.count(role(:dialog)) == 0
}

test "whatever is picked in the top bar, a route is only replaced by a yes" {
  set_time_limit(120s)
  tab = open_with(sharp_roof())
  for example in Example.all {
    start_from(tab, example.title)
    expect saved_plan(tab) == sharp_roof()
    tab.press("escape")
    expect saved_plan(tab) == sharp_roof() and tab.count(role(:dialog)) == 0
  }

  for button in ["Copy link", "How it works"] {
    tab.click(button)
    expect saved_plan(tab) == sharp_roof()
  }
}

test "the plan outlasts a reload" {
  tab = open_with(sharp_roof())
  tab.click("120 cm on bolt 2")
  tab.reload()
  expect slings(tab) == ["18", "120"]
}

test "two tabs share the plan, and neither can undo the other's work" {
  first = open_with(sharp_roof())
  second = open_tab("/")
  first.click("120 cm on bolt 1")
  second.click("Remove bolt 2")
  expect slings(first) == ["120"] and first.is_disabled("Undo")
}

const notice = "The route saved in this browser couldn't be read, so this is an example."

// This is `sharp_roof` as people's browsers hold it, but for the line breaks. It's written out so
// that a change of format fails here.
test "a route in the saved format opens with its figures" {
  tab = open_with_text("""
    \{"cliff":\{"corners":[\{"at":\{"x":2000,"y":0},"is_sharp":false},
    \{"at":\{"x":2000,"y":4000},"is_sharp":false},\{"at":\{"x":5000,"y":4000},"is_sharp":true},
    \{"at":\{"x":5000,"y":8000},"is_sharp":false}]},"bolts":[\{"id":0,"station":750,"sling":"cm18"},
    \{"id":1,"station":2500,"sling":"cm18"}],"kit":\{"counts":[2,0,0,1,0]},"belay_x":2500}
    """)
  expect drags(tab) == ["0.6 kg", "1.6 kg", "1.8 kg"]
}

test "a saved plan that's damaged gives way to the first example, with a notice until a change" {
  tab = open_with_text(`{"cliff": 3}`)
  expect slings(tab).size == 6 and tab.is_visible(notice)
  tab.click("Remove bolt 1")
  expect not tab.is_visible(notice) and tab.stored(:local, "plan.unread") == `{"cliff": 3}`
}

test "whatever is cut from a saved route, the page opens what's left or says that it can't" {
  set_time_limit(120s)
  whole = json.encode(sharp_roof())
  start = whole.size * each(0..4) / 4
  text = whole.first_bytes(start) + whole[min(start + each(1, 30, 999), whole.size)..]
  tab = open_with_text(text)
  shown = json.try_decode<Plan>(text)
  expect tab.is_visible(notice) == (shown is none) and tab.stored(:local, "plan") == text
  expect slings(tab).size == (shown else Example.tufa_roof.plan()).bolts.size
}

test "the notice outlasts time, a reload and whatever changes nothing" {
  tab = open_with_text(`{"cliff": 3}`)
  tab.click("18 cm on bolt 1")
  tab.click("Bolt 2")
  wait(1m)
  expect tab.is_visible(notice)
  tab.reload()
  expect tab.is_visible(notice)
}

test "the notice goes once it's dismissed or any route is opened, and the text is kept" {
  tab = open_with_text(`{"cliff": 3}`)
  button = each("Dismiss", "Tufa roof", "Ledges")
  if button == "Dismiss" { tab.click(button) } else { start_from(tab, button) }
  expect not tab.is_visible(notice)
  expect tab.stored(:local, if button == "Ledges" { "plan.unread" } else { "plan" })
    == `{"cliff": 3}`
}

test "a route that another tab saves is never called an example" {
  tab = open_with_text(`{"cliff": 3}`)
  for text in [json.encode(sharp_roof()), Text(`{"cliff": 4}`)] {
    tab.store(:local, "plan", text)
    expect slings(tab).size == 2 and not tab.is_visible(notice)
  }
}

test "the notice goes even if nothing can be saved, and the text stays where it was" {
  tab = open_with_text(`{"cliff": 3}`)
  tab.set_storage_full(true)
  tab.click(each("Dismiss", "Remove bolt 1"))
  expect not tab.is_visible(notice) and tab.stored(:local, "plan") == `{"cliff": 3}`
}

test "a first visit has no notice" { expect not open_tab("/").is_visible(notice) }

test "the page goes on working when nothing can be saved" {
  tab = open_with(sharp_roof())
  tab.set_storage_full(true)
  tab.click("120 cm on bolt 1")
  tab.click("Remove bolt 2")
  expect slings(tab) == ["120"]
}
