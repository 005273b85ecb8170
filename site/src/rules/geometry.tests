fn segment(x1: Coordinate, y1: Coordinate, x2: Coordinate, y2: Coordinate) -> Segment {
  Segment { from: Point { x: x1, y: y1 }, to: Point { x: x2, y: y2 } }
}

test "segments that cross, touch or overlap aren't apart" {
  diagonal = segment(0, 0, 10, 10)
  expect not are_apart(diagonal, segment(0, 10, 10, 0))
  expect not are_apart(diagonal, segment(5, 5, 9, 0))
  expect not are_apart(diagonal, segment(10, 10, 20, 0))
  expect not are_apart(diagonal, segment(8, 8, 20, 20))
  expect not are_apart(diagonal, segment(3, 3, 3, 3))
}

test "segments that miss by a millimeter are apart" {
  diagonal = segment(0, 0, 10, 10)
  expect are_apart(diagonal, segment(6, 5, 9, 0))
  expect are_apart(diagonal, segment(0, 1, 10, 11))
  expect are_apart(diagonal, segment(11, 11, 20, 20))
  expect are_apart(segment(3, 4, 3, 4), diagonal)
}

test "a distance is measured to the nearest part of a segment" {
  slope = segment(0, 0, 400, 300)
  for point in [Point { x: 170, y: 190 }, Point { x: -30, y: -40 }, Point { x: 450, y: 300 }] {
    expect slope.comes_within(50, point) and not slope.comes_within(49, point)
  }
}
