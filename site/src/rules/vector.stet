// Positions and directions in millimeters, for the work that doesn't have to be exact.
import ./geometry { Point, least_coordinate, least_height, most_coordinate, most_height }

pub data Vector { x: F64 = 0.0, y: F64 = 0.0 }
pub Vector is vector

pub fn Vector.of(point: Point) -> Vector { Vector { x: F64(point.x), y: F64(point.y) } }

// The nearest Point, even for a place beyond their bounds, such as a pointer far off the picture.
pub fn Vector.rounded(self) -> Point {
  Point {
    x: @x.round().to_int_clamped(least_coordinate, most_coordinate),
    y: @y.round().to_int_clamped(least_height, most_height),
  }
}

pub fn Vector.dot(self, other: Vector) -> F64 { @x * other.x + @y * other.y }

// This is positive if `other` points to the left of this direction.
pub fn Vector.cross(self, other: Vector) -> F64 { @x * other.y - @y * other.x }

pub fn Vector.length(self) -> F64 { (@x * @x + @y * @y).sqrt() }
pub fn Vector.turned_right(self) -> Vector { Vector { x: @y, y: -@x } }

// A vector of zero has no direction, and stays zero.
pub fn Vector.unit(self) -> Vector {
  length = @length()
  if length == 0.0 { self } else { self / length }
}

// The angle between two directions, in radians from 0 to π.
pub fn Vector.angle_to(self, other: Vector) -> F64 { @cross(other).abs().atan2(@dot(other)) }

pub fn distance(a: Vector, b: Vector) -> F64 { (b - a).length() }
pub fn between(a: Vector, b: Vector, share: F64) -> Vector { a + (b - a) * share }

// What share of the way from `a` to `b` comes nearest to the target.
pub fn nearest_share(a: Vector, b: Vector, target: Vector) -> F64 {
  run = b - a
  if run.dot(run) == 0.0 { 0.0 } else { ((target - a).dot(run) / run.dot(run)).clamp(0.0, 1.0) }
}

pub fn distance_to_line(a: Vector, b: Vector, target: Vector) -> F64 {
  distance(between(a, b, nearest_share(a, b, target)), target)
}

pub fn path_length(path: [Vector]) -> F64 {
  var length = 0.0
  for i in 1..path.size { length += distance(path[i - 1], path[i]) }
  length
}

// Where a path has got to after this length, or its end if it's shorter than that.
pub fn along(path: [Vector], length: F64) -> Vector {
  var left = length
  for i in 1..path.size {
    step = distance(path[i - 1], path[i])
    if step > left { return between(path[i - 1], path[i], left / step) }
    left -= step
  }

  path[path.size - 1]
}
