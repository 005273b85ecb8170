import ./fixtures { cliff_through }

fn roof() -> Cliff {
  cliff_through(fixtures.roof) else panic("the cliff isn't sound")
}

test "the outline has the ground, the face and the top" {
  expect roof().outline().map(point => (point.x, point.y)) == [
    (25_000, 0), (2000, 0), (2000, 4000), (5000, 4000), (5000, 8000), (5000, 9200), (-5000, 9200),
  ]
}

test "rock may hang down" {
  hanging = [(2000, 0), (2000, 5000), (4000, 5000), (4400, 3000), (5000, 5000), (5000, 8000)]
  expect cliff_through(hanging) is not none
}

test "a cliff needs a foot on the ground and an anchor well above it" {
  expect cliff_through([]) is none and cliff_through([(2000, 0)]) is none
  expect cliff_through([(2000, 500), (2000, 8000)]) is none
  expect cliff_through([(2000, 0), (2000, 2999)]) is none
  expect cliff_through([(2000, 0), (2000, 3000)]) is not none
}

test "the face can't cross itself, pinch, touch the ground or come to a needle" {
  expect roof().with_corner_at(1, Point { x: 7000, y: 6000 }) is none
  expect roof().with_corner_at(2, Point { x: 2100, y: 4000 }) is none
  expect roof().with_corner_at(2, Point { x: 5000, y: 100 }) is none
  expect cliff_through([(2000, 0), (2000, 4000), (7000, 4500), (2000, 5000), (2000, 8000)]) is none
}

test "a corner stays in the box, and the foot stays on the ground" {
  expect roof().with_corner_at(0, Point { x: 0, y: 700 })?.corners[0].at == Point { x: 600, y: 0 }
  expect roof().with_corner_at(3, Point { x: 25_000, y: 45_000 })?.corners[3].at
    == Point { x: 20_600, y: 40_000 }
}

test "a corner is added halfway along a side, and any but the ends can be removed" {
  split = roof().with_corner_after(1) else panic("refused")
  expect split.corners[2].at == Point { x: 3500, y: 4000 }
  expect split.without_corner(2) == roof()
  expect split.without_corner(0) is none and split.without_corner(4) is none
  expect split.with_corner_after(4) is none
}
