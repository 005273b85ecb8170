import test_tabs { css, open_tab, role }
import ./pages {
  advice_lines, open_with, open_with_text, report, saved_plan, slings, start_from, worst,
}
import ./rules/climb { Climb }
import ./rules/crag { Crag }

test "every example can be climbed" {
  for example in Example.all { expect Climb.of(Crag(example.plan())) is not none }
}

// The examples as people's browsers hold them, one on each line. Don't write this file again to
// make a test pass, since those browsers would still have the text that it has now.
const saved_examples: Str = embed "../../test/saved_examples.txt"

test "a saved example counts as one, so starting from another asks no question" with test_tabs {
  set_time_limit(120s)
  index = each(0..5)
  (example, other) = (Example.all[index], Example.all[(index + 1) % 5])
  tab = open_with_text(saved_examples.lines()[index])
  expect saved_plan(tab) == example.plan()
  start_from(tab, other.title)
  expect tab.count(role(:dialog)) == 0 and saved_plan(tab) == other.plan()
}

pub const tufa_roof_lines: List<Text> = [
  "3: 18 → 180 (5.8)",
  "1: 18 → 120 (3.8)",
  "5: 18 → 60 (2.9)",
  "6: 18 → 60 (2.5) Clears the sharp edge at 13.9 m",
  "4: 18 → 30 (2.3)",
  "2: 18 → 120 (2.0) Clears the sharp edge at 7.7 m",
]

test "Tufa roof has its drag and its advice, and Apply all hangs those slings" with test_tabs {
  set_time_limit(120s)
  tab = open_tab("/")
  expect worst(tab) == "9.0 kg" and advice_lines(tab) == tufa_roof_lines
  tab.click("Apply all")
  expect slings(tab) == ["120", "120", "180", "30", "60", "60"]
  expect worst(tab) == "2.0 kg" and advice_lines(tab).is_empty()
}

test "Ledges has its drag and its advice" with test_tabs {
  set_time_limit(120s)
  tab = open_with(Example.ledges.plan())
  expect worst(tab) == "14.6 kg"
  expect advice_lines(tab) == [
    "6: 18 → 60 (11.4)", "4: 18 → 180 (8.0)", "5: 18 → 60 (4.3)", "1: 18 → 120 (3.2)",
    "2: 18 → 120 (2.6)", "3: 18 → 60 (2.1)",
  ]
}

test "Stalactite cave has its drag and its advice" with test_tabs {
  set_time_limit(120s)
  tab = open_with(Example.cave.plan())
  expect worst(tab) == "36.5 kg"
  expect advice_lines(tab) == [
    "5: 18 → 120 (14.2)", "4: 18 → 180 (6.5)", "3: 18 → 120 (3.5)", "7: 18 → 60 (2.9)",
    "2: 18 → 60 (2.8)",
  ]
}

test "Long tufa line has its drag, its sharp edges, its kit and its advice" with test_tabs {
  set_time_limit(120s)
  tab = open_tab("/")
  start_from(tab, "Long tufa line")
  expect slings(tab).size == 12 and worst(tab) == "17.6 kg"
  expect tab.has_text(css(".figure"), "at the anchor")
  expect report(tab)
    == ["At 27.5 m, first on the way to bolt 12", "At 12.6 m, first on the way to bolt 6"]
  expect tab.texts(css(".kit .count")) == ["14", "2", "3", "2", "1"]
  expect advice_lines(tab) == [
    "5: 18 → 120 (11.3)", "9: 18 → 60 (9.3)", "4: 18 → 180 (7.8)", "3: 18 → 120 (6.7)",
    "6: 18 → 30 (6.2)", "8: 18 → 60 (5.6)", "7: 18 → 60 (4.9)", "11: 18 → 30 (4.6)",
  ]
}
