// Small routes for the tests, which are simple enough to work out by hand.
import random
import ./cliff { Cliff, Corner }
import ./geometry { Point }
import ./kit { Kit, Sling }
import ./plan { Plan }
import ./vector { Vector, distance }

pub fn cliff_through(points: [(Int, Int)]) -> Cliff? {
  Cliff.of(points.map(((x, y)) => Corner { at: Point { x, y } }))
}

// Each bolt is given as its station and its sling, from the ground up.
pub fn plan_of(points: [(Int, Int)], bolts: [(Int, Sling)], belay_x: Int = 3000) -> Plan {
  cliff = cliff_through(points) else panic("the cliff isn't sound")
  var plan = Plan(cliff, Kit { counts: [16, 16, 16, 16, 16] }, belay_x)
  for position, (station, sling) in bolts {
    _ = plan.add_bolt(station) catch e { panic("the bolt was refused") }
    plan.set_sling(position, sling) catch e { panic("the sling was refused") }
  }

  plan
}

// A vertical wall that's 10 m high.
pub const wall: List<(Int, Int)> = [(2000, 0), (2000, 10_000)]

// A 4 m wall, a flat roof that sticks out 3 m, and another 4 m wall. Corner 2 is the roof's lip.
pub const roof: List<(Int, Int)> = [(2000, 0), (2000, 4000), (5000, 4000), (5000, 8000)]

pub fn is_at(found: Vector, x: Int, y: Int, within: F64 = 1.5) -> Bool {
  distance(found, Vector { x: F64(x), y: F64(y) }) <= within
}

// A route with ledges, roofs and hanging rock, and bolts that may be far apart or crowded together.
pub fn random_plan(seed: Int, most_bolts: Int = 10) -> Plan {
  var rng = random.new(seed)
  corner_count = 3 + rng.below(14)
  straight = List.filled_by(corner_count, i => (5000, i * 15_000 / (corner_count - 1)))
  var plan = plan_of(straight, [], belay_x: rng.below(14_000))
  for _ in 0..rng.below(4 * corner_count) {
    index = rng.below(corner_count)
    at = plan.cliff.corners[index].at
    to = Point { x: at.x + rng.below(5000) - 2500, y: at.y + rng.below(4000) - 2000 }
    plan.move_corner(index, to) catch :unsound_rock { continue }
    plan.set_sharp(index, rng.below(3) == 0)
  }

  for _ in 0..rng.below(most_bolts + 1) { _ = plan.add_bolt(rng.below(plan.cliff.anchor())) }
  for position in 0..plan.bolts.size { plan.set_sling(position, Sling.all[rng.below(8) % 5]) }
  for sling in Sling.all { plan.set_kit_count(sling, plan.in_use(sling) + rng.below(3)) }
  plan
}
