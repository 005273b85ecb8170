import random
import test_tabs { BrowserTab, css, wait }
import ../examples { Example }
import ../pages {
  on_paper, open_phone, saved_plan, sharp_roof, shows_handle, store_plan, tall_wall, worst,
}
import ../rules/crag { Crag }
import ../rules/fixtures { with_kit }
import ../rules/vector { Vector, distance }
import ../targets { Piece, Tool }

with test_tabs

fn place_of(piece: Piece) -> Vector { targets.position(Crag(Example.tufa_roof.plan()), piece) }

fn ledge() -> Vector { place_of(:corner(3)) }
fn bolt_3() -> Vector { place_of(:bolt(2)) }
fn belayer() -> Vector { place_of(:belayer) + Vector { x: 225.0 } }

// Where a place on Tufa roof is drawn, in pixels from the top left corner of the frame.
fn on_screen(tab: BrowserTab, place: Vector) -> Vector {
  (frame, box) = (tab.bounding_box(css("#frame")), tab.bounding_box(css(".sketch")))
  scale = min(box.width / 14_800.0, box.height / 18_800.0)
  middle = Vector { x: box.x - frame.x + box.width / 2.0, y: box.y - frame.y + box.height / 2.0 }
  middle + Vector { x: place.x - 7400.0, y: 8400.0 - place.y } * scale
}

fn magnification(tab: BrowserTab) -> F64 {
  tab.bounding_box(css(".sketch")).width / tab.bounding_box(css("#frame")).width
}

fn put_down(tab: BrowserTab, finger: Int, at: Vector) {
  tab.finger_down(css("#frame"), at.x, at.y, finger: finger)
}

fn move(tab: BrowserTab, finger: Int, to: Vector) {
  tab.finger_move(css("#frame"), to.x, to.y, finger: finger)
}

fn right(pixels: F64) -> Vector { Vector { x: pixels } }

fn expect_untouched(tab: BrowserTab) {
  expect tab.count(css(".disc")) == 6 and worst(tab) == "9.0 kg"
  expect tab.is_disabled("Undo") and tab.stored(:local, "plan") is none
}

test "a finger drags a bolt, a second one takes that back, and a canceled touch changes nothing" {
  tab = open_phone()
  store_plan(tab, sharp_roof())
  (x, y) = on_paper(2020, 3000)
  (_, lower) = on_paper(2020, 2000)
  (other_x, other_y) = on_paper(5020, 6000)

  tab.finger_down(css(".sketch"), x, y)
  tab.finger_move(css(".sketch"), x, lower)
  expect shows_handle(tab, "Bolt 1, 2.0 m up")
  tab.cancel_touch()
  expect shows_handle(tab, "Bolt 1, 3.0 m up") and tab.is_disabled("Undo")

  tab.finger_down(css(".sketch"), x, y)
  tab.finger_down(css(".sketch"), other_x, other_y, finger: 2)
  tab.finger_move(css(".sketch"), other_x, other_y - 30.0, finger: 2)
  tab.finger_up(finger: 2)
  tab.finger_move(css(".sketch"), x, lower)
  tab.finger_up()
  expect saved_plan(tab) == sharp_roof() and tab.is_disabled("Undo")

  tab.finger_down(css(".sketch"), x, y)
  tab.finger_move(css(".sketch"), x, lower)
  tab.finger_up()
  expect shows_handle(tab, "Bolt 1, 2.0 m up") and shows_handle(tab, "Bolt 2, 6.0 m up")
}

test "on a phone, a finger on a tall route's belayer drags them, and adds no bolt" {
  tab = open_phone(360)
  store_plan(tab, tall_wall())
  (x, y) = on_paper(each(4700, 6000), 1000)
  tab.finger_down(css(".sketch"), x, y)
  tab.finger_move(css(".sketch"), x + 1000.0, y)
  tab.finger_up()
  expect saved_plan(tab).bolts == tall_wall().bolts
  expect (saved_plan(tab).belay_x - 14_500).abs() < 200
}

test "a pinch zooms and changes nothing, wherever it lands, in either order and with either tool" {
  set_time_limit(180s)
  tab = open_phone()
  tab.click(each(Tool.bolts, Tool.rock).title)
  for place in [ledge(), bolt_3(), belayer(), Vector { x: 9000.0, y: 5000.0 }] {
    for order in [[1, 2], [2, 1]] {
      start = on_screen(tab, place)
      for finger in order { put_down(tab, finger, start + right(F64(80 * (finger - 1)))) }
      move(tab, 1, start - right(40.0))
      move(tab, 2, start + right(120.0))
      for finger in order { tab.finger_up(finger: finger) }
      wait(1s)
      expect_untouched(tab)
      expect magnification(tab).is_near(2.0, 0.01)
      expect distance(on_screen(tab, place), start - right(40.0)) < 2.0
      tab.click("Show all")
      wait(1s)
    }
  }
}

test "with no spare sling, a pinch that starts on the rock says so, zooms and changes nothing" {
  plan = with_kit(Example.tufa_roof.plan(), [6, 0, 0, 0, 0])
  tab = open_phone()
  store_plan(tab, plan)
  start = on_screen(tab, ledge())
  put_down(tab, 1, start)
  put_down(tab, 2, start + right(80.0))
  move(tab, 1, start - right(40.0))
  move(tab, 2, start + right(120.0))
  for finger in [1, 2] { tab.finger_up(finger: finger) }
  wait(1s)
  expect tab.has_text(
    css(".toast"),
    "There's no spare sling for that. Add one to the kit, or free one from a bolt.",
  )
  expect magnification(tab).is_near(2.0, 0.01)
  expect saved_plan(tab) == plan and tab.is_disabled("Undo")
}

// Tufa roof, which the page opens on, stops at five times.
test "a pinch that starts on a bolt zooms as close as the present route allows" {
  tab = open_phone()
  store_plan(tab, tall_wall())
  (frame, disc) = (tab.bounding_box(css("#frame")), tab.bounding_box(css("#bolt-1 .disc")))
  start = Vector { x: disc.x - frame.x + disc.width / 2.0, y: disc.y - frame.y + disc.height / 2.0 }
  put_down(tab, 1, start)
  put_down(tab, 2, start + right(20.0))
  move(tab, 2, start + right(160.0))
  for finger in [1, 2] { tab.finger_up(finger: finger) }
  wait(1s)
  expect magnification(tab).is_near(8.0, 0.05) and saved_plan(tab) == tall_wall()
}

test "a second finger takes a drag back, and the first doesn't take it up again" {
  tab = open_phone()
  (start, end) = (on_screen(tab, bolt_3()), on_screen(tab, Vector { x: 3300.0, y: 7000.0 }))
  put_down(tab, 1, start)
  move(tab, 1, end)
  expect shows_handle(tab, "Bolt 3, 7.0 m up")
  put_down(tab, 2, start + right(150.0))
  expect shows_handle(tab, "Bolt 3, 7.8 m up")
  tab.finger_up(finger: 2)
  move(tab, 1, end + Vector { y: 20.0 })
  tab.finger_up()
  expect_untouched(tab)
  tab.reload()
  expect_untouched(tab)

  put_down(tab, 1, start)
  move(tab, 1, end)
  tab.finger_up()
  expect shows_handle(tab, "Bolt 3, 7.0 m up")
  tab.click("Undo")
  expect saved_plan(tab) == Example.tufa_roof.plan() and tab.is_disabled("Undo")
}

// Half of them are on something that one finger would pick up.
fn any_spot(tab: BrowserTab, edit rng: random.Rng) -> Vector {
  if rng.below(2) == 0 {
    piece: Piece = [Piece.bolt(rng.below(6)), :corner(1 + rng.below(14)), :belayer][rng.below(3)]
    at = on_screen(tab, place_of(piece))
    if 5.0 < at.x < 385.0 and 5.0 < at.y < 430.0 { return at }
  }

  Vector { x: 5.0 + 380.0 * rng.float(), y: 5.0 + 425.0 * rng.float() }
}

// Up to three fingers land, move and lift in any order. Two are down together at some time.
fn touch_with_several(tab: BrowserTab, edit rng: random.Rng) {
  var down: List<Int> = [1], has_had_two = false
  put_down(tab, 1, any_spot(tab, edit rng))
  while not down.is_empty() {
    finger = 1 + rng.below(3)
    if not down.has(finger) {
      if has_had_two and rng.below(2) == 0 { continue }
      put_down(tab, finger, any_spot(tab, edit rng))
      down.push(finger)
      has_had_two = true
    } else if not has_had_two or rng.below(2) == 0 {
      move(tab, finger, any_spot(tab, edit rng))
    } else if rng.below(8) == 0 {
      tab.cancel_touch()
      down.clear()
    } else {
      tab.finger_up(finger: finger)
      down.retain(it => it != finger)
    }

    if has_had_two { expect worst(tab) == "9.0 kg" }
  }
}

test "no touch that ever has two fingers changes the route, or what Undo and Redo do" {
  set_time_limit(180s)
  (seed, tool) = each((1, Tool.bolts), (2, Tool.bolts), (3, Tool.rock), (4, Tool.rock))
  var rng = random.new(seed)
  tab = open_phone()
  tab.click("One more 18 cm sling")
  tab.click("Undo")
  tab.click(tool.title)
  for _ in 0..8 {
    touch_with_several(tab, edit rng)
    expect saved_plan(tab) == Example.tufa_roof.plan()
    expect tab.is_disabled("Undo") and tab.is_enabled("Redo")
    if rng.below(2) == 0 and tab.is_enabled("Show all") { tab.click("Show all") }
  }

  // Afterward, one finger edits as usual.
  if tab.is_enabled("Show all") { tab.click("Show all") }
  wait(1s)
  put_down(tab, 1, on_screen(tab, belayer()))
  move(tab, 1, on_screen(tab, belayer()) + right(50.0))
  tab.finger_up()
  expect saved_plan(tab).belay_x > 7000 and magnification(tab) == 1.0
}
