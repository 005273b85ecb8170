import test_tabs { BrowserTab, css, open_tab, wait }
import ./examples { Example }
import ./pages {
  changes, open_with, report, results, saved_plan, sharp_roof, slings, start_from, use_lines, worst,
}
import ./rules/fixtures {
  high_ledge, plan_of, random_plan, sharpened, with_kit, with_one_long_sling, with_sling,
}
import ./rules/plan { Plan }

with test_tabs

test "the spare sling is suggested, with the drag that it then gives" {
  tab = open_with(sharp_roof())
  expect changes(tab) == ["Bolt 1: 18 → 120 cm"] and results(tab) == ["1.4 kg"]
  tab.click("Apply")
  expect slings(tab) == ["120", "18"] and worst(tab) == "1.4 kg"
  expect changes(tab).is_empty() and tab.has_text(css(".suggestions"), "There's no bolt where")
}

test "the suggestions follow the kit" {
  tab = open_with(sharp_roof())
  tab.click("One fewer 120 cm sling")
  expect changes(tab).is_empty()
  tab.click("One more 60 cm sling")
  expect changes(tab) == ["Bolt 1: 18 → 60 cm"]
}

test "a swap says where the sling comes from" {
  tab = open_with(sharp_roof())
  tab.click("120 cm on bolt 2")
  expect changes(tab) == ["Bolt 1: 18 → 120 cm, swapped with bolt 2"]
  tab.click("Apply")
  expect slings(tab) == ["120", "18"]
}

// The stages that have a sharp edge, from the top down.
fn sharp_stages(tab: BrowserTab) -> List<Text> {
  tab.texts(css(".stages td:has(.sharp) .row-link"))
}

test "a sling that brings a listed sharp edge into another stage gives way to the next best" {
  corners = [
    (4000, 0), (5800, 2200), (4500, 3400), (5600, 5400), (6200, 7100), (6500, 5700), (7500, 8900),
  ]
  tab = open_with(with_one_long_sling(corners, [1000, 2200, 3200, 4500, 5600], sharp: 3))
  expect worst(tab) == "7.2 kg" and sharp_stages(tab) == ["Bolt 4"]
  expect changes(tab) == ["Bolt 2: 18 → 120 cm"] and results(tab) == ["5.4 kg"]
  expect tab.texts(css(".clears")) == ["Clears the sharp edge at 5.4 m"]

  tab.click("120 cm on bolt 4")
  expect sharp_stages(tab) == ["Bolt 5", "Bolt 4"]
}

test "if the only sling that helps brings a sharp edge into another stage, the page says so" {
  corners = [
    (4000, 0), (4400, 1200), (4100, 3500), (4400, 5100), (3700, 6300), (8600, 8900), (4900, 11_400),
  ]
  tab = open_with(with_one_long_sling(corners, [1900, 3200, 4300, 4900, 5500], sharp: 3))
  expect changes(tab).is_empty() and not sharp_stages(tab).has("Bolt 4")
  expect tab.has_text(
    css(".suggestions"),
    "without bringing a sharp edge into a stage that's now clear of it.",
  )

  tab.click("120 cm on bolt 3")
  expect sharp_stages(tab).has("Bolt 4")
}

fn stage_drag(tab: BrowserTab, name: Str) -> Text? {
  tab.texts(css(".stages .drag b")).get(try tab.texts(css(".stages .row-link")).find(name))
}

fn costly_swap() -> Plan {
  corners = [
    (4000, 0), (4400, 600), (6800, 3000), (4600, 3600), (7400, 6500), (6000, 6600), (7300, 9600),
  ]
  with_one_long_sling(corners, [1600, 2400, 3500, 4700, 5700], long_at: 4700)
}

test "a suggestion names the stage that it makes heavier, with the figures that the stage shows" {
  tab = open_with(costly_swap())
  expect changes(tab) == ["Bolt 2: 18 → 120 cm, swapped with bolt 4"]
  expect results(tab) == ["7.7 kg"]
  expect tab.texts(css(".heavier")) == ["Heavier at bolt 5: 4.5 kg → 7.4 kg"]
  expect stage_drag(tab, "Bolt 5") == "4.5 kg"
  tab.click("Apply")
  expect stage_drag(tab, "Bolt 5") == "7.4 kg"
}

test "of two stages that rise alike, the warning names the earlier" {
  var plan = costly_swap()
  _ = plan.add_bolt(5700)
  tab = open_with(plan)
  wait(1s)
  expect tab.texts(css(".heavier")) == ["Heavier at bolt 5: 4.5 kg → 7.4 kg"]
  tab.click("Apply")
  expect stage_drag(tab, "Bolt 6") == "7.4 kg" and stage_drag(tab, "Bolt 5") == "7.4 kg"
}

// The anchor starts at 3.2 kg, so the second suggestion only adds 0.4 kg to that.
test "a later suggestion's warning starts from what the earlier ones leave" {
  corners = [(6752, 0), (8886, 3789), (692, 7994), (6616, 9947), (3645, 10_606), (6449, 15_500)]
  plan = plan_of(corners, [(1543, :cm30), (3567, :cm180)], belay_x: 2936)
  tab = open_with(with_kit(plan, [0, 3, 1, 1, 1]))
  expect changes(tab).size == 2 and stage_drag(tab, "Anchor") == "3.2 kg"
  expect tab.texts(css("li:nth-child(2) .heavier")) == ["Heavier at the anchor: 2.6 kg → 3.6 kg"]
  tab.click("Apply")
  expect changes(tab).size == 1 and stage_drag(tab, "Anchor") == "2.6 kg"
  tab.click("Apply")
  expect stage_drag(tab, "Anchor") == "3.6 kg"
}

test "the warning fits on one line of a phone" {
  tab = open_with(costly_swap())
  tab.resize(320, 700)
  wait(1s)
  box = tab.bounding_box(css(".heavier"))
  expect box.height < 25.0 and box.x >= 0.0 and box.x + box.width <= 320.0
  expect not tab.overflows_horizontally(css(".heavier"))
}

test "a rise of about 350 g gets no warning" {
  corners = [(4000, 0), (4200, 1700), (6300, 5100), (4700, 6500), (7000, 9300)]
  tab = open_with(with_one_long_sling(corners, [1300, 1900, 3200], long_at: 1300))
  expect changes(tab) == ["Bolt 3: 18 → 120 cm, swapped with bolt 1"]
  expect results(tab) == ["1.5 kg"] and tab.count(css(".heavier")) == 0
}

test "the examples have their usual drag and advice, with no warning" {
  set_time_limit(120s)
  (example, start, promised) = each(
    (Example.tufa_roof, "9.0 kg", "5.8 3.8 2.9 2.5 2.3 2.0"),
    (Example.ledges, "14.6 kg", "11.4 8.0 4.3 3.2 2.6 2.1"),
    (Example.cave, "36.5 kg", "14.2 6.5 3.5 2.9 2.8"),
  )
  tab = open_with(example.plan())
  wait(1s)
  expect worst(tab) == start and tab.count(css(".heavier")) == 0
  expect results(tab).join(" ").replace(" kg", "") == promised
}

test "Long tufa line has its drag, its sharp edges and its advice" {
  set_time_limit(120s)
  tab = open_tab("/")
  start_from(tab, "Long tufa line")
  expect slings(tab).size == 12 and worst(tab) == "17.6 kg"
  expect tab.has_text(css(".figure"), "at the anchor")
  expect report(tab)
    == ["At 27.5 m, first on the way to bolt 12", "At 12.6 m, first on the way to bolt 6"]
  expect changes(tab)[0] == "Bolt 5: 18 → 120 cm" and results(tab)[0] == "11.3 kg"
  expect tab.texts(css(".kit .count")) == ["14", "2", "3", "2", "1"]
}

test "advice for an earlier plan can't be applied" {
  tab = open_with(sharp_roof())
  expect changes(tab).size == 1 and tab.is_enabled("Apply")
  tab.click("Remove bolt 2")
  expect tab.is_disabled("Apply")
  wait(1s)
  tab.click("Apply")
  expect slings(tab) == ["120"]
}

test "pointing at a suggestion shows its rope, and changes nothing" {
  tab = open_with(sharp_roof())
  wait(1s)
  tab.hover(css(".suggestions .change"))
  expect tab.attribute(css(".new-sling"), "points") == "202.1,-298.9 298.5,-228.5"
  tab.hover(css("h1"))
  expect tab.count(css(".preview")) == 0 and saved_plan(tab) == sharp_roof()
}

fn end_of(tab: BrowserTab, line: Str) -> Text {
  (_, end) = (tab.attribute(css(line), "points") else "").cut_last(' ')
  end else panic("there's no such line")
}

// With the shorter sling, the rope only brushes the sharp edge, and it takes extra steps to find
// that.
test "a suggestion's rope ends at the leader, though its climb has other steps" {
  tab = open_with(sharpened(plan_of(high_ledge, [(3557, :cm120)], belay_x: 12_158), 4))
  expect changes(tab) == ["Bolt 1: 120 → 180 cm"]
  for place in ["Bolt 1", "Anchor", "Show the contact at 12.5 m"] {
    tab.click(place)
    tab.hover("Apply")
    expect end_of(tab, ".proposed") == end_of(tab, ".rope")
  }
}

test "each step on the first route gives the drag that it promised, and Apply all is one step" {
  set_time_limit(120s)
  tab = open_tab("/")
  (count, start) = (changes(tab).size, worst(tab))
  promised = results(tab)
  expect count > 2

  tab.click("Apply first 2")
  expect worst(tab) == promised[1] and changes(tab).size == count - 2
  tab.click("Undo")
  wait(1s)
  tab.click("Apply all")
  expect worst(tab) == promised[count - 1] and changes(tab).is_empty()
  tab.click("Undo")
  expect worst(tab) == start
}

test "a step that's said to clear a sharp edge does so" {
  set_time_limit(120s)
  tab = open_tab("/")
  wait(1s)
  expect tab.texts(css(".clears"))
    == ["Clears the sharp edge at 13.9 m", "Clears the sharp edge at 7.7 m"]
  expect report(tab).size == 2
  tab.click("Apply all")
  expect tab.is_visible("Nothing touches an edge that's marked sharp.")
}

// Each line as "3: 18 → 180 (5.8)", followed by its notes.
fn lines(tab: BrowserTab) -> List<Text> {
  (texts, promised) = (changes(tab), results(tab))
  List.filled_by(texts.size, i => {
    change =
      texts[i].strip_prefix(if i == 0 { "Bolt " } else { "Then bolt " }) else panic("reworded")
    notes = tab.texts(css(".suggestions li:nth-child({i + 1}) :is(.clears, .heavier)"))
    line = "{change.replace(" cm", "")} ({promised[i].replace(" kg", "")})"
    ([line] + notes).join(" ")
  })
}

const tufa_roof_lines: List<Text> = [
  "3: 18 → 180 (5.8)",
  "1: 18 → 120 (3.8)",
  "5: 18 → 60 (2.9)",
  "6: 18 → 60 (2.5) Clears the sharp edge at 13.9 m",
  "4: 18 → 30 (2.3)",
  "2: 18 → 120 (2.0) Clears the sharp edge at 7.7 m",
]

test "Tufa roof has one line for each bolt, and Apply all leaves the slings that it always did" {
  set_time_limit(120s)
  tab = open_tab("/")
  expect lines(tab) == tufa_roof_lines
  tab.click("Apply all")
  expect slings(tab) == ["120", "120", "180", "30", "60", "60"]
  expect worst(tab) == "2.0 kg" and lines(tab).is_empty()
}

test "a folded line's rope and button go by the folded list" {
  set_time_limit(120s)
  tab = open_tab("/")
  wait(1s)
  tab.hover(css(".suggestions li:nth-child(1) .change"))
  expect tab.count(css(".new-sling")) == 1 and tab.count(css(".new-sling.cm180")) == 1
  proposed = tab.attribute(css(".proposed"), "points")
  tab.click("Apply")
  expect slings(tab) == ["18", "18", "180", "18", "18", "18"]
  expect tab.attribute(css(".rope"), "points") == proposed
  tab.click("Undo")
  wait(1s)

  tab.click("Apply first 2")
  expect slings(tab) == ["120", "18", "180", "18", "18", "18"]
  expect worst(tab) == "3.8 kg"
  tab.click("Undo")
  expect worst(tab) == "9.0 kg" and lines(tab) == tufa_roof_lines
}

test "Long tufa line no longer hangs a sling on bolt 9 and takes it away" {
  set_time_limit(120s)
  expect lines(open_with(Example.long_tufa_line.plan())) == [
    "5: 18 → 120 (11.3)", "9: 18 → 60 (9.3)", "4: 18 → 180 (7.8)", "3: 18 → 120 (6.7)",
    "6: 18 → 30 (6.2)", "8: 18 → 60 (5.6)", "7: 18 → 60 (4.9)", "11: 18 → 30 (4.6)",
  ]
}

test "Ledges has six lines" {
  set_time_limit(120s)
  expect lines(open_with(Example.ledges.plan())) == [
    "6: 18 → 60 (11.4)", "4: 18 → 180 (8.0)", "5: 18 → 60 (4.3)", "1: 18 → 120 (3.2)",
    "2: 18 → 120 (2.6)", "3: 18 → 60 (2.1)",
  ]
}

test "a bolt that would get the long sling and lose it again has no line" {
  plan = with_kit(Example.ledges.plan(), [12, 0, 0, 1, 0])
  expect lines(open_with(plan)) == ["1: 18 → 120 (10.5)"]
}

test "Stalactite cave names no bolt twice, and keeps its lines" {
  set_time_limit(120s)
  expect lines(open_with(Example.cave.plan())) == [
    "5: 18 → 120 (14.2)", "4: 18 → 180 (6.5)", "3: 18 → 120 (3.5)", "7: 18 → 60 (2.9)",
    "2: 18 → 60 (2.8)",
  ]
}

test "a swap stays if neither of its bolts has another line" {
  set_time_limit(120s)
  plan = with_sling(Example.long_tufa_line.plan(), 1, :cm120)
  expect lines(open_with(plan)) == [
    "5: 18 → 120 (11.0)", "9: 18 → 60 (9.1)", "4: 18 → 120, swapped with bolt 1 (7.8)",
    "3: 18 → 180 (6.6)", "6: 18 → 30 (6.1)", "8: 18 → 60 (5.6)", "7: 18 → 60 (4.9)",
    "11: 18 → 30 (4.6)",
  ]
}

// Before folding, the last line took 180 cm from bolt 10, and warned of the anchor a second time.
test "a warning goes by the folded list" {
  set_time_limit(120s)
  tab = open_with(random_plan(3838))
  expect changes(tab)[2..] == [
    "Then bolt 6: 30 → 120 cm, swapped with bolt 10",
    "Then bolt 2: 30 → 180 cm",
    "Then bolt 3: 30 → 180 cm",
  ]
  expect tab.count(css(".heavier")) == 1
  expect tab.texts(css("li:nth-child(3) .heavier")) == ["Heavier at the anchor: 6.7 kg → 11.1 kg"]
  tab.click("Apply first 3")
  expect stage_drag(tab, "Anchor") == "11.1 kg"
}

// Taking 180 cm off bolt 6 before bolt 4 has it wouldn't lower the drag.
test "in a list that's only partly folded, each line gives the drag that it promised" {
  set_time_limit(180s)
  tab = open_with(with_sling(Example.long_tufa_line.plan(), 6, :cm180))
  expect changes(tab)[1..3] == ["Then bolt 9: 18 → 60 cm", "Then bolt 3: 18 → 120 cm"]
  expect changes(tab)[5..7]
    == ["Then bolt 4: 18 → 180 cm, swapped with bolt 6", "Then bolt 6: 18 → 30 cm"]
  for i, promised in results(tab) {
    tab.click(if i == 0 { "Apply" } else { "Apply first {i + 1}" })
    expect worst(tab) == promised
    tab.click("Undo")
    wait(1s)
  }
}

// Dozens of changes look promising on it, and none passes. test/stalls.mjs times it.
const route_a: Str = embed "../../test/route_a.txt"

fn is_searching(tab: BrowserTab) -> Bool {
  tab.attribute(css(".suggestions"), "aria-busy") == "true"
}

// The search begins after 100 ms, and the page's clock only moves on in its pauses.
fn start_long_search() -> BrowserTab {
  tab = open_tab("/")
  use_lines(tab, route_a)
  wait(110ms)
  expect is_searching(tab) and worst(tab) == "3.8 kg"
  tab
}

test "a long search pauses, and goes on to find that no sling helps" {
  set_time_limit(300s)
  tab = start_long_search()
  expect report(tab).size == 10
  expect changes(tab).is_empty() and not is_searching(tab)
  expect tab.has_text(css(".suggestions"), "There's no bolt where a longer sling")
}

test "Undo during a long search brings back the last route, with its own advice" {
  set_time_limit(120s)
  tab = start_long_search()
  tab.click("Undo")
  expect worst(tab) == "9.0 kg" and lines(tab) == tufa_roof_lines
  expect not is_searching(tab)
}
