import test_tabs { BrowserTab, css, wait }
import ../examples { Example }
import ../pages { open_phone, saved_plan, shows_handle }
import ../rules/crag { Crag }
import ../rules/vector { Vector, distance }
import ../targets { Piece, Tool }

with test_tabs

fn place_of(piece: Piece) -> Vector { targets.position(Crag(Example.tufa_roof.plan()), piece) }

fn ledge() -> Vector { place_of(:corner(3)) }
fn bolt_3() -> Vector { place_of(:bolt(2)) }
fn belayer() -> Vector { place_of(:belayer) + Vector { x: 225.0 } }

// Where a place on Tufa roof is drawn, in pixels from the top left corner of the frame.
fn on_screen(tab: BrowserTab, place: Vector) -> Vector {
  (frame, box) = (tab.bounding_box(css("#frame")), tab.bounding_box(css(".sketch")))
  scale = min(box.width / 14_800.0, box.height / 18_800.0)
  middle = Vector { x: box.x - frame.x + box.width / 2.0, y: box.y - frame.y + box.height / 2.0 }
  middle + Vector { x: place.x - 7400.0, y: 8400.0 - place.y } * scale
}

fn magnification(tab: BrowserTab) -> F64 {
  tab.bounding_box(css(".sketch")).width / tab.bounding_box(css("#frame")).width
}

fn put_down(tab: BrowserTab, finger: Int, at: Vector) {
  tab.finger_down(css("#frame"), at.x, at.y, finger: finger)
}

fn move(tab: BrowserTab, finger: Int, to: Vector) {
  tab.finger_move(css("#frame"), to.x, to.y, finger: finger)
}

fn right(pixels: F64) -> Vector { Vector { x: pixels } }

fn expect_untouched(tab: BrowserTab) {
  expect tab.count(css(".disc")) == 6 and tab.texts(css(".figure strong")) == ["9.0 kg"]
  expect tab.is_disabled("Undo") and tab.stored(:local, "plan") is none
}

test "a pinch zooms and changes nothing, wherever it lands, in either order and with either tool" {
  set_time_limit(180s)
  tab = open_phone()
  tab.click(each(Tool.bolts, Tool.rock).title)
  for place in [ledge(), bolt_3(), belayer(), Vector { x: 9000.0, y: 5000.0 }] {
    for order in [[1, 2], [2, 1]] {
      start = on_screen(tab, place)
      for finger in order { put_down(tab, finger, start + right(F64(80 * (finger - 1)))) }
      move(tab, 1, start - right(40.0))
      move(tab, 2, start + right(120.0))
      for finger in order { tab.finger_up(finger: finger) }
      wait(1s)
      expect_untouched(tab)
      expect magnification(tab).is_near(2.0, 0.01)
      expect distance(on_screen(tab, place), start - right(40.0)) < 2.0
      tab.click("Show all")
      wait(1s)
    }
  }
}

test "a second finger takes a drag back, and the first doesn't take it up again" {
  tab = open_phone()
  (start, end) = (on_screen(tab, bolt_3()), on_screen(tab, Vector { x: 3300.0, y: 7000.0 }))
  put_down(tab, 1, start)
  move(tab, 1, end)
  expect shows_handle(tab, "Bolt 3, 7.0 m up")
  put_down(tab, 2, start + right(150.0))
  expect shows_handle(tab, "Bolt 3, 7.8 m up")
  tab.finger_up(finger: 2)
  move(tab, 1, end + Vector { y: 20.0 })
  tab.finger_up()
  expect_untouched(tab)
  tab.reload()
  expect_untouched(tab)

  put_down(tab, 1, start)
  move(tab, 1, end)
  tab.finger_up()
  expect shows_handle(tab, "Bolt 3, 7.0 m up")
  tab.click("Undo")
  expect saved_plan(tab) == Example.tufa_roof.plan() and tab.is_disabled("Undo")
}
