// Proofs that the two tests in geometry.stet mean what they say, for every place along a segment
// and not just its ends.
import ./geometry { Distance, Point, Segment, are_apart, squared_distance }

// The number that's `part / whole` of the way from one to another. It's multiplied by `whole`, so
// that it can stand for a place between the whole millimeters.
spec fn blend(from: Int, to: Int, part: Int, whole: Int) -> Int {
  from * (whole - part) + to * part
}

spec fn x_at(line: Segment, part: Int, whole: Int) -> Int {
  blend(line.from.x, line.to.x, part, whole)
}

spec fn y_at(line: Segment, part: Int, whole: Int) -> Int {
  blend(line.from.y, line.to.y, part, whole)
}

// If two segments are apart, no place on one is also on the other.
pub proof fn apart_segments_never_meet(a: Segment, b: Segment, on_a: Int, on_b: Int, whole: Int) {
  require are_apart(a, b) and whole > 0 and 0 <= on_a <= whole and 0 <= on_b <= whole
  claim x_at(a, on_a, whole) != x_at(b, on_b, whole) or y_at(a, on_a, whole) != y_at(b, on_b, whole)

  if a.has_to_one_side(b) {
    one_side_never_meets(a, b, on_a, on_b, whole)
  } else if b.has_to_one_side(a) {
    one_side_never_meets(b, a, on_b, on_a, whole)
  } else {
    blends_keep_order(a.from.x, a.to.x, on_a, b.from.x, b.to.x, on_b, whole)
    blends_keep_order(a.from.y, a.to.y, on_a, b.from.y, b.to.y, on_b, whole)
  }
}

proof fn blends_keep_order(a: Int, b: Int, on_ab: Int, c: Int, d: Int, on_cd: Int, whole: Int) {
  require whole > 0 and 0 <= on_ab <= whole and 0 <= on_cd <= whole
  claim if max(a, b) < min(c, d) or max(c, d) < min(a, b) {
    blend(a, b, on_ab, whole) != blend(c, d, on_cd, whole)
  }
}

// Every place on `a` is on its line, and every place on `b` is off it.
proof fn one_side_never_meets(a: Segment, b: Segment, on_a: Int, on_b: Int, whole: Int) {
  require a.has_to_one_side(b) and whole > 0 and 0 <= on_b <= whole
  claim x_at(a, on_a, whole) != x_at(b, on_b, whole) or y_at(a, on_a, whole) != y_at(b, on_b, whole)

  blends_keep_order(a.side(b.from), a.side(b.to), on_b, 0, 0, 0, whole)
}

// The square of the distance from a point to a place on the segment, times the square of `whole`.
spec fn gap(line: Segment, point: Point, part: Int, whole: Int) -> Int {
  dx = x_at(line, part, whole) - point.x * whole
  dy = y_at(line, part, whole) - point.y * whole
  dx * dx + dy * dy
}

// If `comes_within` says no, every place on the segment is further off than that.
pub proof fn no_close_place_is_missed(
  line: Segment,
  distance: Distance,
  point: Point,
  part: Int,
  whole: Int,
) {
  require not line.comes_within(distance, point) and whole > 0 and 0 <= part <= whole
  claim gap(line, point, part, whole) > distance * distance * whole * whole

  spec length = squared_distance(line.from, line.to)
  spec progress = line.progress(point)
  spec found = gap(line, point, part, whole)
  if progress <= 0 {
    spec nearest = squared_distance(line.from, point)
    grows_from_an_end(found, nearest, -progress, length, distance * distance, part, whole)
  } else if progress >= length {
    spec nearest = squared_distance(line.to, point)
    spec rest = whole - part
    grows_from_an_end(found, nearest, progress - length, length, distance * distance, rest, whole)
  } else {
    spec dx = x_at(line, part, whole) - point.x * whole
    spec dy = y_at(line, part, whole) - point.y * whole
    spec run = line.to.x - line.from.x
    spec rise = line.to.y - line.from.y

    // The nearest place is square to the line, and any other is further by its distance along it.
    pythagoras(dx, dy, run, rise, found, length, -line.side(point) * whole)
    spec along = run * dx + rise * dy
    grows_from_the_middle(found, line.side(point), along, length, distance * distance, whole)
  }
}

proof fn grows_from_an_end(
  found: Int,
  nearest: Int,
  away: Int,
  length: Int,
  limit: Int,
  part: Int,
  whole: Int,
) {
  require found == nearest * whole * whole + 2 * away * part * whole + length * part * part
  require nearest > limit and away >= 0 and length >= 0 and part >= 0 and whole > 0
  claim found > limit * whole * whole
}

proof fn grows_from_the_middle(
  found: Int,
  side: Int,
  along: Int,
  length: Int,
  limit: Int,
  whole: Int,
) {
  require found * length == side * side * whole * whole + along * along
  require side * side > limit * length and length > 0 and whole > 0
  claim found > limit * whole * whole
}

// A step of (dx, dy) splits into a part across the line and a part along it.
proof fn pythagoras(dx: Int, dy: Int, run: Int, rise: Int, found: Int, length: Int, across: Int) {
  require found == dx * dx + dy * dy and length == run * run + rise * rise
  require across == run * dy - rise * dx
  claim found * length == across * across + (run * dx + rise * dy) * (run * dx + rise * dy)
}
