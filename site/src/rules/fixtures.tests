// Routes for the tests, and the helpers that the tests of the rules share.
import random
import ./cliff { Cliff, Corner, Station }
import ./climb { Climb, Pose }
import ./crag { Crag }
import ./friction { Drag }
import ./geometry { Point, segments }
import ./kit { Kit, Sling }
import ./plan { Plan, max_belay_x }
import ./rope { Rope }
import ./vector { Vector, distance, distance_to_line }

// Wherever a test has a route as text, "; " stands for a line break.
pub fn with_line_breaks(lines: Str) -> Text { lines.replace("; ", "\n") }
pub fn with_semicolons(text: Str) -> Text { text.replace("\n", "; ") }

pub fn cliff_through(points: [(Int, Int)]) -> Cliff? {
  Cliff.of(points.map(((x, y)) => Corner { at: Point { x, y } }))
}

// Each bolt is given as its station and its sling, from the ground up.
pub fn plan_of(points: [(Int, Int)], bolts: [(Int, Sling)], belay_x: Int = 3000) -> Plan {
  cliff = cliff_through(points) else panic("the cliff isn't sound")
  var plan = Plan(cliff, Kit { counts: [16, 16, 16, 16, 16] }, belay_x)
  for position, (station, sling) in bolts {
    _ = plan.add_bolt(station) catch e { panic("the bolt was refused") }
    plan.set_sling(position, sling) catch e { panic("the sling was refused") }
  }

  plan
}

// The counts are for each length of sling, with the shortest first.
pub fn with_kit(take plan: Plan, counts: [Int]) -> Plan {
  for i, count in counts {
    plan.set_kit_count(Sling.all[i], count) catch _ { panic("the kit was refused") }
  }

  plan
}

// The kit has what's on the bolts, and these besides.
pub fn with_spares(plan: Plan, spares: [Sling]) -> Plan {
  with_kit(plan, Sling.all.map(sling => plan.in_use(sling) + spares.count(it => it == sling)))
}

pub fn with_sling(take plan: Plan, bolt_number: Size, sling: Sling) -> Plan {
  plan.set_sling(bolt_number - 1, sling) catch _ { panic("the sling was refused") }
  plan
}

pub fn sharpened(take plan: Plan, corner: Size) -> Plan {
  plan.set_sharp(corner, true) catch _ { panic("the edge was refused") }
  plan
}

pub fn all_sharp(take plan: Plan) -> Plan {
  for index in 0..plan.cliff.corners.size { plan = sharpened(plan, index) }
  plan
}

pub fn climb_of(plan: Plan) -> Climb { Climb.of(Crag(plan)) else panic("a rope couldn't be laid") }

pub fn fresh_pose(crag: Crag, station: Station) -> Pose {
  Pose.laid_afresh(crag, station) else panic("a rope couldn't be laid")
}

// A vertical wall that's 10 m high.
pub const wall: List<(Int, Int)> = [(2000, 0), (2000, 10_000)]

// A 4 m wall, a flat roof that sticks out 3 m, and another 4 m wall. Corner 2 is the roof's lip.
pub const roof: List<(Int, Int)> = [(2000, 0), (2000, 4000), (5000, 4000), (5000, 8000)]

// A curtain of rock hangs from a roof to a meter above the ground, with room to stand behind it.
pub const curtain: List<(Int, Int)> = [
  (2000, 0), (2000, 4000), (5000, 4000), (5000, 1000), (5600, 1000), (5600, 8000),
]

// A stalactite hangs from a 3 m roof, with its tip 1.4 m above the ground at x = 5300.
pub const stalactite: List<(Int, Int)> = [
  (3000, 0), (3000, 3000), (5000, 3000), (5300, 1400), (5600, 3000), (6500, 3200), (6500, 8000),
]

// A huge overhang, with a deep ledge on top of it. Corner 4 is a bulge in the wall above that.
pub const high_ledge: List<(Int, Int)> = [
  (5000, 0), (5000, 5000), (10_486, 10_613), (4122, 11_101), (5000, 12_500), (4054, 15_500),
]

// The leader goes up into a crack behind corner 8, which is sharp. For a few stations, between two
// of the usual steps, they have room to swing out, and the rope then lies on that corner.
pub fn blind_crack() -> Plan {
  corners = [
    (3992, 0), (3780, 1514), (4346, 1546), (3209, 2766), (4493, 4094), (4617, 5117), (4117, 5842),
    (4863, 7164), (4454, 8927), (4259, 9797), (4925, 8909),
  ]
  bolts = [2440, 3830, 6320, 7780, 9860].map(station => (station, Sling.cm18))
  sharpened(plan_of(corners, bolts, belay_x: 5492), 8)
}

// The kit is twelve slings of 18 cm and one of 120 cm, which is on the bolt at `long_at` if any is.
pub fn with_one_long_sling(
  points: [(Int, Int)],
  stations: [Int],
  sharp: Size? = none,
  long_at: Int? = none,
) -> Plan {
  bolts = stations.map(it => (it, if it == long_at { Sling.cm120 } else { Sling.cm18 }))
  plan = with_kit(plan_of(points, bolts, belay_x: 5500), [12, 0, 0, 1, 0])
  if sharp is some(index) { sharpened(plan, index) } else { plan }
}

// How near the rope or any of its slings comes to a point, in millimeters.
pub fn clearance(rope: Rope, point: Point) -> F64 {
  pieces = segments(rope.points) + rope.clips.flat_map(clip => segments(clip.sling))
  pieces.map(it => distance_to_line(Vector.of(it.from), Vector.of(it.to), Vector.of(point))).min()
    else F64.infinity()
}

pub fn rope_meters(drag: Drag) -> F64 {
  drag.stretches.sum(stretch => distance(Vector.of(stretch.from), Vector.of(stretch.to))) / 1000.0
}

pub fn is_at(found: Vector, x: Int, y: Int, within: F64 = 1.5) -> Bool {
  distance(found, Vector { x: F64(x), y: F64(y) }) <= within
}

// Tests name awkward routes by their seeds, so those routes mustn't change when the limits do.
fn within_short_route(point: Point) -> Point {
  Point { x: min(point.x, 12_500), y: min(point.y, 15_500) }
}

// A route with ledges, roofs and hanging rock, and bolts that may be far apart or crowded together.
pub fn random_plan(seed: Int, most_bolts: Int = 10, most_corners: Int = 16) -> Plan {
  var rng = random.new(seed)
  corner_count = 3 + rng.below(most_corners - 2)
  straight = List.filled_by(corner_count, i => (5000, i * 15_000 / (corner_count - 1)))
  var plan = plan_of(straight, [], belay_x: rng.below(14_000))
  for _ in 0..rng.below(4 * corner_count) {
    index = rng.below(corner_count)
    at = plan.cliff.corners[index].at
    to = Point { x: at.x + rng.below(5000) - 2500, y: at.y + rng.below(4000) - 2000 }
    plan.move_corner(index, within_short_route(to)) catch :unsound_rock { continue }
    plan.set_sharp(index, rng.below(3) == 0)
  }

  for _ in 0..rng.below(most_bolts + 1) { _ = plan.add_bolt(rng.below(plan.cliff.anchor())) }
  for position in 0..plan.bolts.size { plan.set_sling(position, Sling.all[rng.below(8) % 5]) }
  with_kit(plan, Sling.all.map(sling => plan.in_use(sling) + rng.below(3)))
}

// A route of any size up to the limits. Its corners stray by a meter, or across the whole sketch,
// so a side may be anything from 15 cm to over 40 m long.
pub fn long_plan(seed: Int, most_bolts: Int = 24, most_corners: Int = 60) -> Plan {
  var rng = random.new(seed)
  count = if rng.below(4) == 0 { most_corners } else { 2 + rng.below(most_corners - 1) }
  (x, height) = (600 + rng.below(20_001), min(15_000 + rng.below(35_000), 40_000))
  straight = List.filled_by(count, i => (x, i * height / (count - 1)))
  var plan = plan_of(straight, [], belay_x: rng.below(22_601))
  stray = [1000, 3000, 20_000][rng.below(3)]
  for _ in 0..3 * count {
    index = rng.below(count)
    at = plan.cliff.corners[index].at
    to = Vector.of(at) + Vector { x: rng.float() - 0.5, y: rng.float() - 0.5 } * F64(2 * stray)
    plan.move_corner(index, to.rounded()) catch :unsound_rock { continue }
    plan.set_sharp(index, rng.below(3) == 0)
  }

  plan = with_kit(plan, [30; 5])
  spacing = [1, 1, 250][rng.below(3)]
  for _ in 0..min(rng.below(most_bolts * 4 / 3 + 1), most_bolts) {
    _ = plan.add_bolt(spacing * rng.below(plan.cliff.anchor() / spacing + 1))
  }

  for position in 0..plan.bolts.size { plan.set_sling(position, Sling.all[rng.below(8) % 5]) }
  with_kit(plan, Sling.all.map(sling => plan.in_use(sling) + rng.below(3)))
}

// Fourteen fins stand side by side, each nearly 40 m high. The face is over a kilometer long, so
// the leader takes steps of more than 5 m.
pub fn comb() -> Plan {
  var corners: List<(Int, Int)> = [(20_600, 0)]
  for fin in 0..14 {
    x = 20_600 - 1400 * fin
    corners.extend([(x, 39_000), (x - 700, 39_000), (x - 700, 500), (x - 1400, 500)])
  }

  plan_of(corners + [(1000, 40_000)], [], belay_x: 22_600)
}

// A low cliff that's folded into tight cracks, with so many bolts that their carabiners meet.
pub fn tight_plan(seed: Int) -> Plan {
  var rng = random.new(seed)
  count = 4 + rng.below(8)
  straight = List.filled_by(count, i => (5000, i * 3500 / (count - 1)))
  var plan = plan_of(straight, [], belay_x: 3000 + rng.below(6000))
  for _ in 0..8 * count {
    index = rng.below(count)
    at = plan.cliff.corners[index].at
    to = Point { x: at.x + rng.below(2000) - 1000, y: at.y + rng.below(2000) - 1000 }
    plan.move_corner(index, within_short_route(to)) catch :unsound_rock { continue }
  }

  spacing = [1, 100, 500][rng.below(3)]
  for _ in 0..3 + rng.below(8) {
    _ = plan.add_bolt(spacing * rng.below(plan.cliff.anchor() / spacing))
  }

  for position in 0..plan.bolts.size { plan.set_sling(position, Sling.all[rng.below(5)]) }
  plan
}

// A cave with no bolts, whose roof has stalactites that hang down among the belayer's places.
pub fn random_cave(seed: Int) -> Plan {
  var rng = random.new(seed), corners: List<(Int, Int)> = [(1000, 0), (1000, 3000)]
  for i in 0..=rng.below(3) {
    (left, width) = (2500 + 3000 * i + rng.below(500), 200 + rng.below(1200))
    (tip, lean) = (200 + rng.below(1500), rng.below(60) - 30)
    corners.extend([(left, 3000), (left + lean, tip), (left + lean + width, tip)])
    corners.push((left + width, 3000))
  }

  corners.extend([(12_000, 3000), (12_000, 6000)])
  plan_of(corners, [], belay_x: max_belay_x)
}
