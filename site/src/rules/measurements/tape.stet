// Turns a distance along one side of the cliff into a number of stations, and back. Distances are
// in micrometers, so one station is as many of those as the side has millimeters. A side's length
// is seldom a whole number, so it's given by its square.

// No side is shorter than 15 cm, or longer than the sketch's diagonal.
pub type SquaredLength = Int where 150 * 150 <= it <= 20_000 * 20_000 + 40_000 * 40_000

// The nearest station, or the later one on a tie. It's none if the distance is off the side.
pub fn stations_in(distance: Int, side: SquaredLength) -> Int? {
  claim (result is not none) == (distance >= 0 and distance * distance <= 1_000_000 * side)
  claim if result is some(count) { 0 <= count <= 1_000 and is_nearest(count, distance, side) }

  if not 0 <= distance <= (1_000_000 * side).isqrt() { return none }
  halves = (4 * distance * distance / side).isqrt()
  (halves + 1) / 2
}

// Whether the distance is from half a station before this one to just under half a station after.
pub spec fn is_nearest(count: Int, distance: Int, side: Int) -> Bool {
  (count == 0 or (2 * count - 1) * (2 * count - 1) * side <= 4 * distance * distance)
    and 4 * distance * distance < (2 * count + 1) * (2 * count + 1) * side
}

// The roundest distance that leads back to this station.
pub fn distance_for(count: Int, side: SquaredLength) -> Int {
  require 0 <= count <= 1_000
  claim stations_in(result, side) == count

  exact = (count * count * side).isqrt()
  for unit in [1_000_000, 100_000, 10_000, 1_000, 100] {
    rounded = (exact + unit / 2) / unit * unit
    if stations_in(rounded, side) == count { return rounded }
  }

  exact
}
