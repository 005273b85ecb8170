fn square(millimeters: Int) -> SquaredLength { millimeters * millimeters }

test "a distance goes to the nearest station, and can't be off the side" {
  wall = square(40_000)
  expect [0, 19_999, 20_000, 4_000_000, 40_000_000].map(it => stations_in(it, wall) else -1)
    == [0, 0, 1, 100, 1000]
  expect stations_in(-1, wall) is none and stations_in(40_000_001, wall) is none
}

test "a slanting side has its true length, which is 1.414213 m and a little" {
  expect stations_in(1_414_213, 2 * square(1000)) == 1000
  expect stations_in(1_414_214, 2 * square(1000)) is none
}

// The model uses floats, and tries the numbers on both sides of the station.
test "no distance with fewer decimals leads to the same station" (side: SquaredLength) {
  length = F64(side).sqrt()
  for count in 0..1000 {
    written = distance_for(count, side)
    expect (F64(written) / length - F64(count)).abs() <= 0.5 and written % 100 == 0
    for unit in [1_000_000, 100_000, 10_000, 1_000] {
      if written % unit == 0 { break }
      below = (F64(count) * length).to_int_clamped() / unit * unit
      expect stations_in(below, side) != count and stations_in(below + unit, side) != count
    }
  }
}
