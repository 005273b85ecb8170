// Exact geometry, in whole millimeters. The rules about rock and sharp edges rest on it, so its
// tests never round.
import json { Json }

// These leave a margin round the sketch, and keep every product below within an Int.
pub const least_coordinate = -5_000
pub const most_coordinate = 25_000
pub const least_height = -5_000
pub const most_height = 45_000

pub type Coordinate = Int where least_coordinate <= it <= most_coordinate
pub type Height = Int where least_height <= it <= most_height
pub type Distance = Int where 0 <= it <= 15_000

// `x` runs out from the cliff, and `y` up from the ground.
pub data Point is Json { x: Coordinate, y: Height }
pub data Segment { from: Point, to: Point }

pub fn squared_distance(a: Point, b: Point) -> Int {
  (b.x - a.x) * (b.x - a.x) + (b.y - a.y) * (b.y - a.y)
}

// The straight pieces of a line through these points.
pub fn segments(points: [Point]) -> List<Segment> {
  claim result.size == max(points.size - 1, 0)
  claim every i, piece in result { piece == Segment { from: points[i], to: points[i + 1] } }

  List.filled_by(max(points.size - 1, 0), i => Segment { from: points[i], to: points[i + 1] })
}

// It's rounded down to a millimeter.
pub fn Segment.length(self) -> Int { squared_distance(@from, @to).isqrt() }

// This is positive if the point is to the left of the segment's line, and negative to its right.
pub fn Segment.side(self, point: Point) -> Int {
  (@to.x - @from.x) * (point.y - @from.y) - (@to.y - @from.y) * (point.x - @from.x)
}

// How far along the segment's line the point is, times the segment's length.
pub fn Segment.progress(self, point: Point) -> Int {
  (@to.x - @from.x) * (point.x - @from.x) + (@to.y - @from.y) * (point.y - @from.y)
}

// Whether the two have no point in common. Segments that only touch aren't apart.
pub fn are_apart(a: Segment, b: Segment) -> Bool {
  a.ends_before(b) or b.ends_before(a) or a.has_to_one_side(b) or b.has_to_one_side(a)
}

fn Segment.ends_before(self, other: Segment) -> Bool {
  max(@from.y, @to.y) < min(other.from.y, other.to.y)
    or max(@from.x, @to.x) < min(other.from.x, other.to.x)
}

pub fn Segment.has_to_one_side(self, other: Segment) -> Bool {
  (first, second) = (@side(other.from), @side(other.to))
  (first > 0 and second > 0) or (first < 0 and second < 0)
}

// Whether any part of the segment is within `distance` of the point.
pub fn Segment.comes_within(self, distance: Distance, point: Point) -> Bool {
  limit = distance * distance
  squared_length = squared_distance(@from, @to)
  if @progress(point) <= 0 { return squared_distance(@from, point) <= limit }
  if @progress(point) >= squared_length { return squared_distance(@to, point) <= limit }
  squared(@side(point)) <= limit * squared_length
}

// This is the largest product here, and it only just fits in an Int.
fn squared(n: Int) -> Int {
  proved require -3_000_000_000 <= n <= 3_000_000_000
  claim never panics
  claim result == n * n

  n * n
}
