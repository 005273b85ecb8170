// Decides who gets each finger on the picture, and each press of the mouse. One finger alone may
// edit the route, and several only zoom and pan.
import browser
import extra/gestures { Motion }
import extra/zoomable { Zoom }
import extra/zoomable/zoom { Extent }
import ../editing
import ../rules/vector { Vector }
import ../targets { Target }

// Who has the touch that's under way, until its last finger lifts.
type Owner =
  // Its first finger landed in the air, so the Zoomable hears of them all, and pans or pinches.
  | zoomable
  // Its only finger landed on something to drag, and was kept from the Zoomable.
  | drag
  // Another finger has joined that one. The Zoomable never heard of the first and couldn't pinch
  // with it, so this file does the pinching.
  | own_pinch

var owner = Owner.zoomable
var fingers = gestures.Pointers.new()

// This goes round the Zoomable. It hears of a finger before the picture does, and follows it
// wherever it goes in the window.
pub view TouchFrame(edit zoom: Zoom, most_zoom: F64, children: view(), ...div) {
  fn listen(frame: HTMLElement) {
    frame.on_pointerdown(event => land(event), capture: true)
    window.on_pointermove(event => follow(event, frame))
    window.on_pointerup(event => lift(event), capture: true)
    window.on_pointercancel(event => lift(event), capture: true)
  }

  fn follow(event: browser.PointerEvent, frame: HTMLElement) {
    motion = @fingers.move(in_window(event)) else return
    if @owner != :own_pinch { return }
    box = frame.get_bounding_client_rect()
    in_frame = Motion { ..motion, x: motion.x - box.x, y: motion.y - box.y }
    @zoom.follow(in_frame, Extent(box.width, box.width), Extent(box.height, box.height), most_zoom)
  }

  <div on.mount={listen(element)} ...>children()</div>
}

fn land(event: browser.PointerEvent) {
  if event.pointer_type != "touch" { return }

  // No other finger is on the screen, even if the browser never said that one had lifted.
  if event.is_primary { @fingers = gestures.Pointers.new() }
  @fingers.press(in_window(event))
  if @fingers.count() > 1 {
    // This takes back whatever the first finger added or moved.
    editing.cancel_drag()
    if @owner == :drag { @owner = :own_pinch }
  } else {
    @owner = :zoomable
  }
}

// The picture calls this after `land`, with what's under the pointer. A press goes on to the
// Zoomable unless it's stopped here.
pub fn press(event: PointerEvent, place: Vector, target: Target?) {
  if event.button != 0 { return }

  // A later finger never edits, whatever it's on. It joins the pinch of whoever has the touch.
  if event.touch and @fingers.count() > 1 {
    if @owner == :own_pinch { event.stop_propagation() }
    return
  }

  // A press in the air pans, unless another pointer is dragging something.
  if target is none and not editing.is_dragging { return }
  event.stop_propagation()
  if event.touch { @owner = :drag }
  if target is some(it) { editing.start_drag(it, event.id, place) }
}

fn lift(event: browser.PointerEvent) { @fingers.cancel(in_window(event)) }

fn in_window(event: browser.PointerEvent) -> PointerEvent {
  PointerEvent { id: event.pointer_id, x: event.client_x, y: event.client_y, touch: true }
}
