import random
import test_tabs { BrowserTab, css, open_tab, wait }
import ./examples { Example }
import ./pages { open_with, start_from, use_lines, worst }

with test_tabs

fn place(tab: BrowserTab) -> List<Text> { tab.texts(css(".now span")) }

fn last_step(tab: BrowserTab) -> Int {
  tab.attribute("Leader's progress", "max")?.to_int() else panic("the slider has no end")
}

test "the slider takes the leader down, and the rope is then only in the slings below them" {
  tab = open_tab("/")
  expect place(tab) == ["At the anchor"]
  tab.type("Leader's progress", "0")
  expect place(tab) == ["Climbing to bolt 1"] and tab.count(css(".sling")) == 0
  tab.type("Leader's progress", "20")
  expect place(tab) == ["Climbing to bolt 2"] and tab.count(css(".sling")) == 1
}

test "Climb starts from the ground, can be paused, and stops at the anchor" {
  tab = open_tab("/")
  tab.click("Climb")
  expect place(tab) == ["Climbing to bolt 1"]
  wait(2s)
  tab.click("Pause")
  paused_at = tab.value("Leader's progress")
  wait(2s)
  expect tab.value("Leader's progress") == paused_at and place(tab) == ["Climbing to bolt 2"]

  tab.click("Climb")
  wait(20s)
  expect place(tab) == ["At the anchor"] and tab.is_visible("Climb")
}

test "moving the slider stops the climb" {
  tab = open_tab("/")
  tab.click("Climb")
  tab.type("Leader's progress", "20")
  wait(2s)
  expect tab.value("Leader's progress") == "20" and tab.is_visible("Climb")
}

fn expect_climbs_from_the_ground(tab: BrowserTab) {
  tab.click("Climb")
  expect tab.is_visible("Pause") and tab.value("Leader's progress") == "0"
  wait(200ms)
  expect tab.is_visible("Pause") and tab.value("Leader's progress") != "0"
}

test "one press of Climb starts a leader whom a shorter route has left at its anchor" {
  tab = open_tab("/")
  start_from(tab, "Long tufa line")
  tab.click("Bolt 11")
  if each(true, false) {
    start_from(tab, "Blank wall")
  } else {
    use_lines(tab, "corner 0 0; bolt 4; corner 12 0")
  }

  expect place(tab) == ["At the anchor"]
  expect_climbs_from_the_ground(tab)
}

// A wall with a corner every 3 m. The leader's place is kept by the side that they're on.
fn wall_of(sides: Int) -> Text {
  List.filled_by(sides + 1, i => "corner {3 * i} 0").join("; ")
}

fn move_leader_or_route(tab: BrowserTab, edit rng: random.Rng) {
  match rng.below(6) {
    0 | 1 => tab.type("Leader's progress", "{last_step(tab) * rng.below(5) / 4}")
    2 => if tab.is_enabled("Undo") { tab.click("Undo") }
    3 => {
      tab.click("Climb")
      wait(1s)
      if tab.is_visible("Pause") { tab.click("Pause") }
    }
    else => use_lines(tab, wall_of(1 + rng.below(5)))
  }
}

test "Climb goes by where the leader is shown, however they came there" {
  set_time_limit(180s)
  tab = open_tab("/")
  var rng = random.new(each(1, 2, 3))
  for _ in 0..10 {
    for _ in 0..3 { move_leader_or_route(tab, edit rng) }
    if place(tab) == ["At the anchor"] {
      expect_climbs_from_the_ground(tab)
    } else {
      before = tab.value("Leader's progress")
      tab.click("Climb")
      expect tab.is_visible("Pause") and tab.value("Leader's progress") == before
    }

    tab.click("Pause")
  }
}

test "on Ledges, the slider shows more drag on the way to the anchor than any clip has" {
  set_time_limit(120s)
  tab = open_with(Example.ledges.plan())
  var readings = List<List<Text>>()
  for step in 0..=last_step(tab) {
    tab.type("Leader's progress", "{step}")
    readings.push(tab.texts(css(".now > *")))
  }

  most = readings.max_by(it => it[1].trim_suffix(" kg").to_float() else panic("that's no drag"))
  expect most == ["Climbing to the anchor", "19.5 kg"] and worst(tab) == "14.6 kg"
}
