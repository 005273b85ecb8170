// The picture's own coordinates. They're in centimeters, and y runs down from the ground.
import ../rules/geometry { Point }
import ../rules/sheet { Sheet }
import ../rules/vector { Vector }

pub fn view_box(sheet: Sheet) -> Text {
  "{F64(sheet.left) / 10.0} {-sheet.top() / 10} {sheet.width() / 10} {sheet.height() / 10}"
}

// A transform for scenery that's drawn to fill the smallest sheet.
pub fn fill(sheet: Sheet) -> Text {
  "translate({F64(sheet.left) / 10.0} 0) scale({sheet.scale()})"
}

pub fn x(place: Vector) -> F64 { (place.x / 10.0).round_to(1) }
pub fn y(place: Vector) -> F64 { (0.0 - place.y / 10.0).round_to(1) }

pub fn pair(place: Vector) -> Text { "{x(place)},{y(place)}" }

// The `points` of a polyline or a polygon.
pub fn line(places: [Vector]) -> Text { places.map(pair).join(" ") }
pub fn exact_line(points: [Point]) -> Text { line(points.map(Vector.of)) }

pub fn move_to(place: Vector) -> Text { "translate({x(place)} {y(place)})" }

// A transform for something that keeps its size on the screen. `pixel` is how many millimeters of
// cliff one pixel covers.
pub fn pin_to(place: Vector, pixel: F64) -> Text {
  "{move_to(place)} scale({(pixel / 10.0).round_to(3)})"
}

// How many millimeters one pixel covers when the whole sheet is fitted into this box.
pub fn pixel_in(sheet: Sheet, box_width: F64, box_height: F64) -> F64 {
  max(F64(sheet.width()) / max(box_width, 1.0), F64(sheet.height()) / max(box_height, 1.0))
}

// The place on the cliff that a pointer event on the picture is at.
pub fn place_of(sheet: Sheet, event: PointerEvent) -> Vector {
  pixel = pixel_in(sheet, event.width, event.height)
  middle = Vector {
    x: F64(sheet.left + sheet.width() / 2),
    y: F64(sheet.top() - sheet.height() / 2),
  }

  middle + Vector { x: event.x - event.width / 2.0, y: event.height / 2.0 - event.y } * pixel
}
