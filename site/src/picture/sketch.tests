import test_tabs { BoundingBox, BrowserTab, css, open_tab, wait }
import ../examples { Example }
import ../pages {
  drag, hold_and_move, open_with, point_at, saved_plan, sharp_roof, shows_handle, store_plan,
  tall_wall,
}
import ../rules/fixtures { plan_of }
import ../rules/plan { Plan }
import ../rules/vector { distance }

with test_tabs

fn widest_roof() -> Plan { plan_of([(600, 0), (20_600, 40_000)], [], belay_x: 22_600) }

fn is_in_view(tab: BrowserTab, box: BoundingBox) -> Bool {
  frame = tab.bounding_box(css("#frame"))
  frame.x <= box.x
    and box.x + box.width <= frame.x + frame.width
    and frame.y <= box.y
    and box.y + box.height <= frame.y + frame.height
}

fn view_box(tab: BrowserTab) -> Text? { tab.attribute(css(".sketch"), "viewBox") }

test "the anchor, the belayer and a ruler that reaches 40 m are in view, on a phone too" {
  tab = open_with(each(tall_wall(), widest_roof()))
  tab.resize(each(1280, 360), 800)
  wait(1s)
  for part in [css(".anchor"), css(".leader"), css(".belayer"), css(".height", text: "40 m")] {
    expect is_in_view(tab, tab.bounding_box(part))
  }

  expect not tab.bounding_box(css(".belayer")).overlaps(tab.bounding_box("Show all"))
  marks = tab.bounding_boxes(css(".height"))
  for i in 1..marks.size {
    expect marks[i].height >= 11.0 and not marks[i].overlaps(marks[i - 1])
  }
}

fn center(box: BoundingBox) -> Vector {
  Vector { x: box.x + box.width / 2.0, y: box.y + box.height / 2.0 }
}

test "on Long tufa line, both warning signs and all twelve numbers are whole" {
  tab = open_with(Example.long_tufa_line.plan())
  (width, height) = each((390, 800), (1400, 900))
  tab.resize(width, height)
  wait(1s)
  (signs, discs) =
    (tab.bounding_boxes(css(".sharp-sign polygon")), tab.bounding_boxes(css(".disc")))
  expect signs.size == 2 and discs.size == 12 and not signs[0].overlaps(signs[1])
  expect (signs + discs).all(box => is_in_view(tab, box))
  for i, disc in discs {
    expect not signs.any(sign => sign.overlaps(disc))
    expect discs[..i].all(other => distance(center(other), center(disc)) >= 21.9)
  }

  // Bolt 11's stem passes the upper sign on a phone, so it has to be drawn first.
  expect tab.count(css(".stems ~ .sharp-sign")) == 2
}

test "Tufa roof is drawn on the smallest sheet, with a ruler up to 16 m" {
  tab = open_tab("/")
  expect view_box(tab) == "0 -1780 1480 1880" and tab.texts(css(".height")).last() == "16 m"
}

test "the picture holds still during a drag, and makes more room when that ends" {
  tab = open_with(sharp_roof())
  tab.click("Shape the rock")
  before = view_box(tab)
  hold_and_move(tab, [(5000, 8000), (5000, 12_000), (5000, 17_500)])
  expect view_box(tab) == before and shows_handle(tab, "Corner 4, 17.5 m up")
  tab.pointer_up()
  expect view_box(tab) != before
  drag(tab, [(5000, 17_500), (5000, 20_500)])
  expect shows_handle(tab, "Corner 4, 20.5 m up")
  expect is_in_view(tab, tab.bounding_box(css("#corner-3")))
}

test "a bolt follows the pointer on a tall route" {
  tab = open_with(tall_wall())
  drag(tab, [(3030, 22_000), (3030, 35_000)])
  expect (saved_plan(tab).bolts[1].station - 875).abs() <= 2
}

test "of two bolts in one place, each is dragged by its own number" {
  tab = open_with(plan_of([(3000, 0), (3000, 40_000)], [(500, :cm18), (500, :cm60)]))
  id = each(0, 1)
  tab.hover(css("#bolt-{id} text"))
  tab.pointer_down()
  point_at(tab, 3000, 30_000)
  tab.pointer_up()
  expect saved_plan(tab).bolts[0].station == 500 and saved_plan(tab).bolts[1].id == id
}

fn zoom_right_in(tab: BrowserTab) {
  while tab.is_enabled("Zoom in") {
    tab.click("Zoom in")
    wait(1s)
  }
}

// The belayer is drawn to scale, so their height on the screen shows how close the view is.
fn belayer_height(tab: BrowserTab) -> F64 { tab.bounding_box(css(".belayer")).height }

test "a tall route zooms as close as a short one, and a short one no closer afterward" {
  tab = open_with(sharp_roof())
  zoom_right_in(tab)
  closest = belayer_height(tab)
  store_plan(tab, tall_wall())
  zoom_right_in(tab)
  expect belayer_height(tab).is_near(closest, 1.0)
  store_plan(tab, sharp_roof())
  wait(1s)
  expect belayer_height(tab).is_near(closest, 1.0)
}
