import ./fixtures { blind_crack, is_at, long_plan, plan_of, random_cave, random_plan, roof }

fn face_of(points: [(Int, Int)]) -> Face { Face(plan_of(points, []).cliff) }

test "a station is just off the rock, part of the way along its side" {
  face = face_of(roof)
  expect is_at(face.point_at(500), 2021, 2000)
  expect is_at(face.point_at(1500), 3521, 3979)
  expect is_at(face.point_at(3000), 5030, 8000)
}

test "a point in the air or in the rock leads to the nearest station" {
  face = face_of(roof)
  expect face.nearest_station(Vector { x: 3521.0, y: 3500.0 }) == 1500
  expect face.nearest_station(Vector { x: 1000.0, y: 2000.0 }) == 500
  expect face.nearest_station(Vector { x: 9000.0, y: 15_000.0 }) == 3000
}

test "distances follow the face" {
  face = face_of(roof)
  expect face.distance_to(2500).is_near(8968.0, 1.0)
  expect face.station_after(8968.0) == 2500
  expect face.station_after(-5.0) == 0 and face.station_after(99_000.0) == 3000
}

test "the climber hangs 35 cm off the face, or closer in a crack" {
  expect is_at(face_of(roof).harness_at(500), 2371, 2000)
  expect is_at(face_of(roof).harness_at(1500), 3521, 3629)

  crack = face_of([(4000, 0), (4000, 3000), (2000, 3000), (2000, 3300), (4000, 3300), (4000, 6000)])
  expect is_at(crack.harness_at(1500), 3021, 3196)
}

test "the belayer never stands in the rock" {
  low_roof = [(2000, 0), (2000, 900), (5000, 900), (5000, 6000)]
  expect face_of(roof).belay_point(3000) == Point { x: 3000, y: 1100 }
  expect face_of(roof).belay_point(0) == Point { x: 2500, y: 1100 }
  expect face_of(low_roof).belay_point(3000) == Point { x: 5400, y: 1100 }
}

// The belayer's limbs, torso and helmet as the picture shows them, apart from the code that places
// them. Each has its two ends, in centimeters from the hands with y running down, and its width.
const drawn_parts: List<(Int, Int, Int, Int, Int)> = [
  (26, 16, 36, 62, 13), (36, 62, 46, 106, 13), (26, 16, 8, 58, 13), (8, 58, 6, 106, 13),
  (26, 16, 34, -34, 23), (36, -58, 36, -58, 31), (33, -32, 22, -4, 9), (22, -4, 0, 0, 9),
]

// How many millimeters of air there are between the figure and the rock, leaving out the ground.
fn room_for_belayer(cliff: Cliff, x: Int) -> F64 {
  sides = segments(cliff.outline()[1..])
  var room = F64.infinity()
  for (x1, y1, x2, y2, width) in drawn_parts {
    from = Vector { x: F64(x + 10 * x1), y: F64(1100 - 10 * y1) }
    to = Vector { x: F64(x + 10 * x2), y: F64(1100 - 10 * y2) }
    for step in 0..=20 {
      place = between(from, to, F64(step) / 20.0)
      for side in sides {
        gap = distance_to_line(Vector.of(side.from), Vector.of(side.to), place)
        room = min(room, gap - 5.0 * F64(width))
      }
    }
  }

  room
}

test "no part of the belayer is over rock, and they step back no further than they need to" (
  seed: u16,
  is_cave: Bool,
) {
  cliff = (if is_cave { random_cave(seed) } else { random_plan(seed) }).cliff
  face = Face(cliff)
  for wanted in cliff.corners[0].at.x + 500..13_000 by 230 {
    found = face.belay_point(wanted).x
    expect room_for_belayer(cliff, found) > 0.0

    // The room that they need includes 30 cm in front of their hands.
    for passed in wanted..found by 100 {
      expect room_for_belayer(cliff, passed) < 25.0 or not face.can_stand_at(passed)
    }
  }
}

fn swings_at_every_station(cliff: Cliff) -> List<Station> {
  face = Face(cliff)
  gaps = List.filled_by(cliff.anchor() + 1, i => distance(face.point_at(i), face.harness_at(i)))
  var swings = List<Station>()
  for station in 0..cliff.anchor() {
    if not gaps[station].is_near(gaps[station + 1], 1.0) { swings.push(station) }
  }

  swings
}

test "the climber only swings in a crack" {
  expect face_of(roof).swings().is_empty()
  expect Face(blind_crack().cliff).swings() == swings_at_every_station(blind_crack().cliff)
  expect Face(blind_crack().cliff).swings().has(8912)
}

test "striding over open rock skips no swing" (seed: u16) {
  set_time_limit(120s)
  cliff = random_plan(seed, most_corners: 40).cliff
  expect Face(cliff).swings() == swings_at_every_station(cliff)
}

test "striding skips no swing on a long route" (seed: u16) {
  set_time_limit(120s)
  cliff = long_plan(seed, most_corners: 20).cliff
  expect Face(cliff).swings() == swings_at_every_station(cliff)
}

// In the last two, rounding makes it come and go.
test "the climber swings in for a spike that comes between them and their hold" {
  cliff = random_plan(each(17, 31, 970, 1739), most_corners: 40).cliff
  expect Face(cliff).swings() == swings_at_every_station(cliff)
}
