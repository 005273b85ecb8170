// The picture's own coordinates. They're in centimeters, and y runs down from the ground.
import ../rules/geometry { Point }
import ../rules/vector { Vector }

pub const left = 0.0
pub const top = -1780.0
pub const width = 1480.0
pub const height = 1880.0

pub fn x(place: Vector) -> F64 { (place.x / 10.0).round_to(1) }
pub fn y(place: Vector) -> F64 { (0.0 - place.y / 10.0).round_to(1) }

pub fn pair(place: Vector) -> Text { "{x(place)},{y(place)}" }

// The `points` of a polyline or a polygon.
pub fn line(places: [Vector]) -> Text { places.map(pair).join(" ") }
pub fn exact_line(points: [Point]) -> Text { line(points.map(Vector.of)) }

pub fn move_to(place: Vector) -> Text { "translate({x(place)} {y(place)})" }
