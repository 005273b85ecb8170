import ./fixtures { blind_crack, is_at, plan_of, random_plan, roof }

fn face_of(points: [(Int, Int)]) -> Face { Face(plan_of(points, []).cliff) }

test "a station is just off the rock, part of the way along its side" {
  face = face_of(roof)
  expect is_at(face.point_at(500), 2021, 2000)
  expect is_at(face.point_at(1500), 3521, 3979)
  expect is_at(face.point_at(3000), 5030, 8000)
}

test "a point in the air or in the rock leads to the nearest station" {
  face = face_of(roof)
  expect face.nearest_station(Vector { x: 3521.0, y: 3500.0 }) == 1500
  expect face.nearest_station(Vector { x: 1000.0, y: 2000.0 }) == 500
  expect face.nearest_station(Vector { x: 9000.0, y: 15_000.0 }) == 3000
}

test "distances follow the face" {
  face = face_of(roof)
  expect face.distance_to(2500).is_near(8968.0, 1.0)
  expect face.station_after(8968.0) == 2500
  expect face.station_after(-5.0) == 0 and face.station_after(99_000.0) == 3000
}

test "the climber hangs 35 cm off the face, or closer in a crack" {
  expect is_at(face_of(roof).harness_at(500), 2371, 2000)
  expect is_at(face_of(roof).harness_at(1500), 3521, 3629)

  crack = face_of([(4000, 0), (4000, 3000), (2000, 3000), (2000, 3300), (4000, 3300), (4000, 6000)])
  expect is_at(crack.harness_at(1500), 3021, 3196)
}

test "the belayer never stands in the rock" {
  low_roof = [(2000, 0), (2000, 900), (5000, 900), (5000, 6000)]
  expect face_of(roof).belay_point(3000) == Point { x: 3000, y: 1100 }
  expect face_of(roof).belay_point(0) == Point { x: 2500, y: 1100 }
  expect face_of(low_roof).belay_point(3000) == Point { x: 5400, y: 1100 }
}

fn swings_at_every_station(cliff: Cliff) -> List<Station> {
  face = Face(cliff)
  gaps = List.filled_by(cliff.anchor() + 1, i => distance(face.point_at(i), face.harness_at(i)))
  var swings = List<Station>()
  for station in 0..cliff.anchor() {
    if not gaps[station].is_near(gaps[station + 1], 1.0) { swings.push(station) }
  }

  swings
}

test "the climber only swings in a crack" {
  expect face_of(roof).swings().is_empty()
  expect Face(blind_crack().cliff).swings() == swings_at_every_station(blind_crack().cliff)
  expect Face(blind_crack().cliff).swings().has(8912)
}

test "striding over open rock skips no swing" (seed: u16) {
  set_time_limit(120s)
  cliff = random_plan(seed, most_corners: 40).cliff
  expect Face(cliff).swings() == swings_at_every_station(cliff)
}

// In the last two, rounding makes it come and go.
test "the climber swings in for a spike that comes between them and their hold" {
  cliff = random_plan(each(17, 31, 970, 1739), most_corners: 40).cliff
  expect Face(cliff).swings() == swings_at_every_station(cliff)
}
