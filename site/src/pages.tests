// Helpers for the page tests.
import json
import test_tabs { BrowserTab, css, open_blank_tab, open_tab, wait }
import ./rules/fixtures { plan_of, roof, sharpened, with_kit, with_line_breaks }
import ./rules/plan { Plan }

pub fn open_with(plan: Plan) -> BrowserTab {
  tab = open_blank_tab()
  tab.visit("/")
  store_plan(tab, plan)
  tab
}

pub fn open_with_text(text: Str) -> BrowserTab {
  tab = open_tab("/")
  tab.store(:local, "plan", text)
  tab.reload()
  tab
}

pub fn open_phone(width: Int = 390) -> BrowserTab {
  tab = open_blank_tab()
  tab.add_touch_screen()
  tab.resize(width, 800)
  tab.visit("/")
  tab
}

// The page hears this as another tab's change.
pub fn store_plan(tab: BrowserTab, plan: Plan) { tab.store(:local, "plan", json.encode(plan)) }

pub fn saved_plan(tab: BrowserTab) -> Plan {
  json.try_decode<Plan>(tab.stored(:local, "plan") else "") else panic("no plan is saved")
}

pub fn start_from(tab: BrowserTab, example: Str) {
  tab.click("Start from")
  tab.click(example)
}

pub const field = "The route, as text"

// Replaces the text in Measurements.
pub fn enter(tab: BrowserTab, lines: Str) {
  tab.press_in(field, "ctrl+a")
  if lines.is_empty() { tab.press("delete") } else { tab.paste(field, with_line_breaks(lines)) }
}

pub fn use_lines(tab: BrowserTab, lines: Str) {
  tab.click("Measurements")
  enter(tab, lines)
  tab.click("Use these")
}

// Returns the link's path and what follows it.
pub fn copy_link(tab: BrowserTab) -> Text {
  tab.click("Copy link")
  link = tab.copied() else panic("nothing was copied")
  expect link.starts_with("http")
  (_, fragment) = link.cut('#')
  "/#{fragment else ""}"
}

// The figure that the page leads with.
pub fn worst(tab: BrowserTab) -> Text { tab.texts(css(".figure strong")).join(" ") }

// Each stage's drag, from the ground up.
pub fn drags(tab: BrowserTab) -> List<Text> { tab.texts(css(".stages .drag b")).reversed() }

pub fn stage_drag(tab: BrowserTab, name: Str) -> Text? {
  tab.texts(css(".stages .drag b")).get(try tab.texts(css(".stages .row-link")).find(name))
}

// The report of sharp edges that are touched.
pub fn report(tab: BrowserTab) -> List<Text> { tab.texts(css(".sharp-report li span")) }

// One column of ".stages" or ".bends", from the top down.
pub fn column(tab: BrowserTab, table: Str, number: Int) -> List<Text> {
  tab.texts(css("{table} tbody td:nth-child({number})"))
}

// Waits for the advice, and returns the change that each line names.
pub fn changes(tab: BrowserTab) -> List<Text> {
  wait(1s)
  tab.texts(css(".suggestions .change"))
}

// The drag that each line of the advice promises.
pub fn results(tab: BrowserTab) -> List<Text> { tab.texts(css(".result")) }

// Each line of the advice, as in "3: 18 → 180 (5.8)", followed by its notes.
pub fn advice_lines(tab: BrowserTab) -> List<Text> {
  (texts, promised) = (changes(tab), results(tab))
  List.filled_by(texts.size, i => {
    change =
      texts[i].strip_prefix(if i == 0 { "Bolt " } else { "Then bolt " }) else panic("reworded")
    notes = tab.texts(css(".suggestions li:nth-child({i + 1}) :is(.clears, .heavier)"))
    line = "{change.replace(" cm", "")} ({promised[i].replace(" kg", "")})"
    ([line] + notes).join(" ")
  })
}

// The slings that the list shows, from the ground up.
pub fn slings(tab: BrowserTab) -> List<Text> {
  tab.texts(css(".slings [aria-pressed=true]")).reversed()
}

// A flat roof with a sharp lip. One bolt is on the wall under it, 3 m up, and the other is 2 m
// above the lip. Both have 18 cm slings, and the only spare is 120 cm.
pub fn sharp_roof() -> Plan {
  plan = plan_of(roof, [(750, :cm18), (2500, :cm18)], belay_x: 2500)
  with_kit(sharpened(plan, 2), [2, 0, 0, 1, 0])
}

// A vertical wall that's 40 m high, with bolts at 4 m and 22 m.
pub fn tall_wall() -> Plan {
  plan_of([(3000, 0), (3000, 40_000)], [(100, :cm18), (550, :cm60)], belay_x: 4500)
}

// The picture's coordinates are in centimeters, and its y runs down from the ground.
pub fn on_paper(x: Int, y: Int) -> (F64, F64) { (F64(x) / 10.0, F64(-y) / 10.0) }

pub fn point_at(tab: BrowserTab, x: Int, y: Int) {
  (across, down) = on_paper(x, y)
  tab.point_at(css(".sketch"), across, down)
}

// Presses at the first place and moves through the rest, without letting go.
pub fn hold_and_move(tab: BrowserTab, places: [(Int, Int)]) {
  for i, (x, y) in places {
    point_at(tab, x, y)
    if i == 0 { tab.pointer_down() }
  }
}

pub fn drag(tab: BrowserTab, places: [(Int, Int)]) {
  hold_and_move(tab, places)
  tab.pointer_up()
}

// What the picture's bolts or corners are called, such as "Bolt 1, 3.0 m up".
pub fn shows_handle(tab: BrowserTab, label: Str) -> Bool {
  tab.count(css(".handle[aria-label=\"{label}\"]")) == 1
}
