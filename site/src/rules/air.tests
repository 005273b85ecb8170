import ./face { Face }
import ./fixtures { is_at, plan_of, random_plan, roof }
import ./geometry { are_apart, segments }

fn at(x: Int, y: Int) -> Vector { Vector { x: F64(x), y: F64(y) } }

test "a path is straight if nothing is in the way" {
  air = Air(plan_of(roof, []).cliff)
  expect air.path(at(3000, 1000), at(6000, 4500)) == [at(3000, 1000), at(6000, 4500)]
}

test "a path turns at the lip of a roof" {
  path = Air(plan_of(roof, []).cliff).path(at(2500, 3000), at(5100, 7000)) else panic("no path")
  expect path.size == 3 and is_at(path[1], 5014, 3986)
}

test "a path goes under a stalactite, and round both corners of its tip" {
  hanging = [
    (2000, 0), (2000, 6000), (4000, 6000), (4000, 3000), (4500, 3000), (4500, 6000), (8000, 6000),
    (8000, 9000),
  ]
  path = Air(plan_of(hanging, []).cliff).path(at(3000, 5000), at(6000, 5000)) else panic("no path")
  expect path.size == 4 and is_at(path[1], 3986, 2986) and is_at(path[2], 4514, 2986)
}

test "there's no path into the rock" {
  expect Air(plan_of(roof, []).cliff).path(at(3000, 1000), at(3000, 5000)) is none
}

test "any two places on any face have a path that misses the rock" (seed: u16, a: u16, b: u16) {
  cliff = random_plan(seed).cliff
  face = Face(cliff)
  (from, to) =
    (face.point_at(Int(a) % cliff.anchor()), face.harness_at(Int(b) * 7 % cliff.anchor()))
  path = Air(cliff).path(from, to) else panic("no path")
  for piece in segments(path.map(place => place.rounded())) {
    expect segments(cliff.outline()).all(side => are_apart(piece, side))
  }
}
