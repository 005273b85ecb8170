// The fingers that are on the picture. One alone may edit the route, and several only zoom and pan.
import browser
import extra/gestures { Motion }
import ../editing

// The Zoomable follows a touch that begins in the air. It never hears of a finger that picks
// something up, so it couldn't pinch with that one, and such a touch is followed here to its end.
type Touch = left_to_frame | holding | pinching

var touch = Touch.left_to_frame
var fingers = gestures.Pointers.new()

pub live has_several = @fingers.count() > 1
pub live is_pinching = @touch == :pinching

// This has to hear of a finger before the picture does.
pub fn land(event: browser.PointerEvent) {
  if event.pointer_type != "touch" { return }

  // No other finger is on the screen, even if the browser never said that one had lifted.
  if event.is_primary { @fingers = gestures.Pointers.new() }
  @fingers.press(in_window(event))
  if @has_several {
    editing.cancel_drag()
    if @touch == :holding { @touch = :pinching }
  } else {
    @touch = :left_to_frame
  }
}

// Says that the only finger was kept from the Zoomable.
pub fn hold() { @touch = :holding }

// How the picture should move, in the window's coordinates, if that isn't left to the Zoomable.
pub fn follow(event: browser.PointerEvent) -> Motion? {
  motion = @fingers.move(in_window(event))
  if @is_pinching { motion } else { none }
}

pub fn lift(event: browser.PointerEvent) { @fingers.cancel(in_window(event)) }

fn in_window(event: browser.PointerEvent) -> PointerEvent {
  PointerEvent { id: event.pointer_id, x: event.client_x, y: event.client_y, touch: true }
}
