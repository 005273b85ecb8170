// Small routes for the tests, which are simple enough to work out by hand.
import ./cliff { Cliff, Corner }
import ./geometry { Point }
import ./kit { Kit, Sling }
import ./plan { Plan }
import ./vector { Vector, distance }

pub fn cliff_through(points: [(Int, Int)]) -> Cliff? {
  Cliff.of(points.map(((x, y)) => Corner { at: Point { x, y } }))
}

// Each bolt is given as its station and its sling, from the ground up.
pub fn plan_of(points: [(Int, Int)], bolts: [(Int, Sling)], belay_x: Int = 3000) -> Plan {
  cliff = cliff_through(points) else panic("the cliff isn't sound")
  var plan = Plan(cliff, Kit { counts: [16, 16, 16, 16, 16] }, belay_x)
  for position, (station, sling) in bolts {
    _ = plan.add_bolt(station) catch e { panic("the bolt was refused") }
    plan.set_sling(position, sling) catch e { panic("the sling was refused") }
  }

  plan
}

// A vertical wall that's 10 m high.
pub const wall: List<(Int, Int)> = [(2000, 0), (2000, 10_000)]

// A 4 m wall, a flat roof that sticks out 3 m, and another 4 m wall. Corner 2 is the roof's lip.
pub const roof: List<(Int, Int)> = [(2000, 0), (2000, 4000), (5000, 4000), (5000, 8000)]

pub fn is_at(found: Vector, x: Int, y: Int, within: F64 = 1.5) -> Bool {
  distance(found, Vector { x: F64(x), y: F64(y) }) <= within
}
