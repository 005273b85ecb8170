import random
import test_tabs { BrowserTab, css, open_tab, role, wait }
import ../examples { Example }
import ../pages {
  changes, copy_link, drags, enter, field, open_with, report, results, saved_plan, sharp_roof,
  slings, store_plan, use_lines, worst,
}
import ../rules/fixtures { plan_of, stalactite, with_semicolons }

with test_tabs

const tall_wall = "corner 0 0; bolt 4; bolt 22 60; corner 40 0"
const slab = "corner 0 0; bolt 5; corner 30 -16"

fn in_field(tab: BrowserTab) -> Text { with_semicolons(tab.value(field)) }

fn written(tab: BrowserTab) -> Text {
  tab.click("Measurements")
  lines = in_field(tab)
  tab.click("Close")
  lines
}

fn mistake_shown(tab: BrowserTab) -> Text { tab.texts(css("dialog .alert")).join(" ") }

test "a 40 m wall replaces the route, and one Undo brings that back" {
  tab = open_tab("/")
  use_lines(tab, tall_wall)
  expect tab.count(css("dialog")) == 0 and drags(tab) == ["0.7 kg", "1.8 kg", "2.9 kg"]
  expect tab.texts(css(".height")).has("40 m")
  tab.click("Undo")
  expect worst(tab) == "9.0 kg" and tab.is_disabled("Undo")
}

test "a typed roof has its sharp edge and its advice, after a reload and through a link too" {
  tab = open_tab("/")
  use_lines(tab, "corner 0 0; bolt 3; bolt 20; corner 24 0; corner 24 3 sharp; bolt 2; corner 32 3")
  link = copy_link(tab)
  tab.reload()
  for shown in [tab, open_tab(link, browser: "friend")] {
    wait(1s)
    expect drags(shown) == ["0.6 kg", "1.7 kg", "2.9 kg", "3.4 kg"]
    expect report(shown) == ["At 24.0 m, first on the way to bolt 3"]
    expect changes(shown) == ["Bolt 2: 18 → 180 cm"]
    expect results(shown) == ["2.8 kg"] and written(shown).contains("; bolt 20 18;")
  }
}

test "a slab slides to fit, and Tufa roof's text can be pasted over it" {
  tab = open_tab("/")
  tufa = written(tab)
  use_lines(tab, slab)
  expect drags(tab) == ["0.7 kg", "2.3 kg"] and written(tab).contains("; corner 30 -16;")
  use_lines(tab, tufa)
  expect worst(tab) == "9.0 kg" and report(tab).size == 2
}

test "a kit line changes the kit, and with none the kit stays" {
  tab = open_with(sharp_roof())
  use_lines(tab, slab)
  expect tab.texts(css(".kit .count")) == ["2", "0", "0", "1", "0"]
  use_lines(tab, "{slab}; kit 30 1 2 3 4")
  expect tab.texts(css(".kit .count")) == ["30", "1", "2", "3", "4"]
  expect tab.is_disabled("One more 18 cm sling")
}

// Reading the second one's text would slide it, and put its belayer where they've stepped back to.
test "text that wasn't edited, or only has more space, leaves nothing to undo" {
  plan = each(Example.tufa_roof.plan(), plan_of(stalactite, [(1500, :cm18)], belay_x: 4950))
  tab = open_with(plan)
  tab.click("Measurements")
  tab.click("Use these")
  use_lines(tab, "{written(tab)};  ")
  expect tab.count(css("dialog")) == 0 and saved_plan(tab) == plan and tab.is_disabled("Undo")
}

test "text that wasn't edited doesn't undo what another tab has done meanwhile" {
  tab = open_tab("/")
  tab.click("Measurements")
  store_plan(tab, sharp_roof())
  tab.click("Use these")
  expect saved_plan(tab) == sharp_roof() and tab.is_disabled("Undo")
}

test "closing changes nothing, and the text is the route's own next time" {
  tab = open_with(sharp_roof())
  before = written(tab)
  tab.click("Measurements")
  enter(tab, tall_wall)
  if each(true, false) { tab.press_in("Close", "escape") }
  tab.click("Close")

  expect saved_plan(tab) == sharp_roof() and tab.is_disabled("Undo") and written(tab) == before
}

const reminder = "Press Use these to keep your changes, or Close to drop them."

test "Escape leaves edited text whole, to be used or dropped" {
  tab = open_tab("/")
  tufa = written(tab)
  tab.click("Measurements")
  enter(tab, tall_wall)
  expect not tab.is_visible(reminder)
  for _ in 0..3 { tab.press("escape") }
  expect tab.is_visible(reminder) and in_field(tab) == tall_wall and tab.is_focused(field)
  expect worst(tab) == "9.0 kg" and tab.stored(:local, "plan") is none

  if each(true, false) {
    tab.click("Use these")
    expect drags(tab) == ["0.7 kg", "1.8 kg", "2.9 kg"]
  } else {
    tab.click("Close")
    expect worst(tab) == "9.0 kg" and written(tab) == tufa
  }
}

test "one Escape closes text that wasn't edited, or was typed back to what it was" {
  tab = open_tab("/")
  tab.click("Measurements")
  if each(true, false) {
    tab.press_in(field, "x")
    tab.press_in(field, "backspace")
  }

  expect tab.count(css("dialog")) == 1
  tab.press("escape")
  expect tab.count(css("dialog")) == 0
}

type Stray = escape | escape_on_a_button | tab_away | click_outside | refused_use

test "nothing but its two buttons closes the dialog on edited text, or changes that text" {
  set_time_limit(120s)
  tab = open_tab("/")
  tab.click("Measurements")
  var rng = random.new(each(1, 2, 3))

  // None of these is a route.
  for lines in ["", "{in_field(tab)}; x", "corner 0 0; bolt 4"] {
    enter(tab, lines)
    for _ in 0..8 {
      match Stray.all[rng.below(Stray.all.size)] {
        :escape => for _ in 0..=rng.below(4) { tab.press("escape") }
        :escape_on_a_button => tab.press_in(["Close", "Use these"][rng.below(2)], "escape")
        :tab_away => tab.press("tab")
        :click_outside => {
          tab.point_at(css("dialog"), -20.0, 20.0)
          tab.pointer_down()
          tab.pointer_up()
        }
        :refused_use => tab.click("Use these")
      }

      expect tab.count(css("dialog")) == 1 and in_field(tab) == lines
    }
  }
}

test "keys that are pressed in the text don't reach the route" {
  tab = open_with(sharp_roof())
  tab.click("120 cm on bolt 1")
  tab.click("Measurements")
  for key in ["backspace", "delete", "r", "ctrl+z"] { tab.press_in(field, key) }
  tab.click("Close")
  expect slings(tab) == ["120", "18"]
}

test "the keyboard alone gets from the text to Use these" {
  tab = open_tab("/")
  tab.click("Measurements")
  tab.press("tab")
  expect tab.is_focused(field)
  enter(tab, tall_wall)
  for key in ["ctrl+a", "tab", "tab"] { tab.press(key) }
  expect in_field(tab) == tall_wall
  tab.press("enter")
  expect worst(tab) == "2.9 kg"
}

test "leaving the text by Tab changes none of it, wherever the caret is" {
  tab = open_tab("/")
  tab.click("Measurements")
  lines = "corner 0 0;   bolt 4; corner 40 15"
  for keys in ["end", "left", "shift+left", "up", "ctrl+home", "ctrl+a"] {
    for (key, button) in [("tab", "Close"), ("shift+tab", "Use these")] {
      enter(tab, lines)
      tab.press(keys)
      tab.press(key)
      expect in_field(tab) == lines and tab.is_focused(button)
    }
  }
}

test "a mistake is explained, the text stays to be corrected, and the route is untouched" {
  set_time_limit(120s)
  tab = open_tab("/")
  tab.click("Measurements")
  for (lines, start) in [
    ("corner 0 0; ; corner 40.001 0", "Line 3: This corner is too high. A cliff can be 40 m"),
    (
      "corner 0 0; corner 10 -5; corner 30 15.001",
      "Line 3: The cliff is too deep here. It can be 20 m",
    ),
    (
      "corner 0 0; bolt 2; bolt 10.5; corner 10 0",
      "Line 3: This bolt is past the next corner, which is 10 m",
    ),
    ("corner 0 0; bolt 2; bolt 5 45; corner 10 0", "Line 3: There's no such sling."),
    ("corner 0 0; bolt 2; corner ten 0", "Line 3: This can't be read. A corner has"),
    (
      "corner 0 0; corner 5 0; corner 5 2; corner 5.1 2; corner 5.1 0; corner 10 0",
      "Line 4: The rock, or a gap in it, is too thin",
    ),
    ("", "There's no cliff."),
    (
      "corner 0 0; bolt 2 180; bolt 5 180; corner 10 0",
      "Line 3: This bolt needs one more 180 cm sling",
    ),
  ] {
    enter(tab, lines)
    tab.click("Use these")
    expect mistake_shown(tab).starts_with(start) and in_field(tab) == lines
    expect worst(tab) == "9.0 kg" and tab.is_disabled("Undo") and tab.stored(:local, "plan") is none
  }

  enter(tab, "{in_field(tab)}; kit 0 0 0 0 2")
  tab.click("Use these")
  expect tab.count(role(:dialog)) == 0 and slings(tab) == ["180", "180"]
}

test "a low anchor, a bolt past it, and a far or second belayer are refused in these words" {
  tab = open_tab("/")
  tab.click("Measurements")
  for (lines, message) in [
    (
      "corner 0 0; corner 2.9 0",
      "Line 2: The last corner is the anchor, which has to be at least 3 m high.",
    ),
    (
      "corner 0 0; corner 9 0; belayer 22.1",
      "Line 3: The belayer is too far out. They can be 22 m at most from the innermost corner.",
    ),
    (
      "corner 0 0; corner 9 0; bolt 1",
      "Line 3: This bolt is past the anchor. After the last corner, a bolt can only be at 0.",
    ),
    ("corner 0 0; belayer 2; corner 9 0; belayer 3", "Line 4: There can be only one belayer line."),
  ] {
    enter(tab, lines)
    tab.click("Use these")
    expect mistake_shown(tab) == message and tab.is_disabled("Undo")
  }
}

test "on a phone, the button, the text, a mistake and Use these are all on the screen" {
  tab = open_tab("/")
  tab.resize(320, 600)
  expect not tab.overflows_horizontally(css("html"))
  use_lines(tab, "corner 0 0; corner 9 0; corner 9 3; corner 5 5")
  for part in [css("dialog .entry"), css("dialog .alert"), role(:button, "Use these")] {
    box = tab.bounding_box(part)
    expect box.x >= 0.0
      and box.x + box.width <= 320.0
      and box.y >= 0.0
      and box.y + box.height <= 600.0
  }
}
