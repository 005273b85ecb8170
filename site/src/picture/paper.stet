// The picture's own coordinates. They're in centimeters, and y runs down from the ground.
import ../rules/geometry { Point }
import ../rules/vector { Vector }

pub const left = 0.0
pub const top = -1780.0
pub const width = 1480.0
pub const height = 1880.0

pub fn x(place: Vector) -> F64 { (place.x / 10.0).round_to(1) }
pub fn y(place: Vector) -> F64 { (0.0 - place.y / 10.0).round_to(1) }

pub fn pair(place: Vector) -> Text { "{x(place)},{y(place)}" }

// The `points` of a polyline or a polygon.
pub fn line(places: [Vector]) -> Text { places.map(pair).join(" ") }
pub fn exact_line(points: [Point]) -> Text { line(points.map(Vector.of)) }

pub fn move_to(place: Vector) -> Text { "translate({x(place)} {y(place)})" }

// A transform for something that keeps its size on the screen. `pixel` is how many millimeters of
// cliff one pixel covers.
pub fn pin_to(place: Vector, pixel: F64) -> Text {
  "{move_to(place)} scale({(pixel / 10.0).round_to(3)})"
}

// How many millimeters one pixel covers when the whole picture is fitted into this box.
pub fn pixel_in(box_width: F64, box_height: F64) -> F64 {
  10.0 * max(width / max(box_width, 1.0), height / max(box_height, 1.0))
}

// The place on the cliff that a pointer event on the picture is at.
pub fn place_of(event: PointerEvent) -> Vector {
  pixel = pixel_in(event.width, event.height)
  middle = Vector { x: left + width / 2.0, y: -top - height / 2.0 } * 10.0
  middle + Vector { x: event.x - event.width / 2.0, y: event.height / 2.0 - event.y } * pixel
}
