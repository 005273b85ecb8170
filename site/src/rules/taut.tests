import math { tau }
import random
import ./face { Face }
import ./fixtures { climb_of, is_at, long_plan, plan_of, random_plan, roof, tight_plan, wall }
import ./kit { Sling }
import ./plan { Plan }
import ./rope { Hanger }

fn rigging_at_anchor(plan: Plan) -> Rigging {
  face = Face(plan.cliff)
  Rigging {
    cliff: plan.cliff,
    belayer: face.belay_point(plan.belay_x),
    hangers: plan.bolts.map(bolt => Hanger {
      eye: face.point_at(bolt.station).rounded(),
      sling: bolt.sling,
    }),
    climber: face.harness_at(plan.cliff.anchor()).rounded(),
  }
}

fn pulled(rigging: Rigging) -> Rope {
  var memory = Memory()
  pull_taut(Air(rigging.cliff), rigging, edit memory) else panic("no rope")
}

// The belayer and the climber are both 3 m from the wall, and the bolt is halfway between them.
fn pulled_past(sling: Sling) -> Rope {
  pulled(Rigging {
    cliff: plan_of(wall, []).cliff,
    belayer: Point { x: 5000, y: 1000 },
    hangers: [Hanger { eye: Point { x: 2020, y: 5000 }, sling }],
    climber: Point { x: 5000, y: 9000 },
  })
}

test "a taut sling points straight at an even bend" {
  rope = pulled_past(:cm120)
  expect rope.clips[0].is_taut and rope.points[1] == Point { x: 3214, y: 5000 }
}

test "a taut sling splits an uneven bend in half" {
  rope = pulled(Rigging { ..pulled_past(:cm180).rigging, climber: Point { x: 7000, y: 5500 } })
  [belayer, pin, climber] = rope.points.map(Vector.of) else panic("the rope has another bend")
  aim = pin - Vector.of(rope.rigging.hangers[0].eye)
  expect aim.angle_to(belayer - pin).is_near(aim.angle_to(climber - pin), 0.002)
}

test "a sling that's long enough hangs slack, and the rope stays straight" {
  rope = pulled(rigging_at_anchor(plan_of(wall, [(300, :cm120), (600, :cm120)])))
  expect rope.clips.all(clip => not clip.is_taut)
  expect path_length(rope.points.map(Vector.of)).is_near(8922.0, 2.0)
}

test "the rope wraps round the lip of a roof" {
  rope = pulled(rigging_at_anchor(plan_of(roof, [(900, :cm18)])))
  expect rope.points.size == 4 and rope.points[2] == Point { x: 5014, y: 3986 }
}

test "a sling lies over an edge to reach the rope" {
  ledge = [(5000, 0), (5000, 4000), (4000, 4000), (4000, 8000)]
  rope = pulled(Rigging {
    ..rigging_at_anchor(plan_of(ledge, [(1300, :cm60)])),
    climber: Point { x: 9000, y: 500 },
    belayer: Point { x: 6000, y: 1100 },
  })

  expect rope.clips[0].sling.size == 3 and rope.clips[0].sling[1] == Point { x: 5014, y: 4014 }
}

// This tries carabiners all over each sling's reach, and keeps the shortest rope through them.
fn shortest_by_search(rigging: Rigging) -> F64 {
  air = Air(rigging.cliff)
  var best: List<(Vector, F64)> = [(Vector.of(rigging.belayer), 0.0)]
  for hanger in rigging.hangers {
    best = places_in_reach(air, hanger).map(place => (place, shortest_to(air, best, place)))
  }

  shortest_to(air, best, Vector.of(rigging.climber))
}

fn shortest_to(air: Air, starts: [(Vector, F64)], place: Vector) -> F64 {
  starts.filter_map(((start, length)) => length + path_length(try air.path(start, place))).min()
    else F64.infinity()
}

fn places_in_reach(air: Air, hanger: Hanger) -> List<Vector> {
  (eye, reach) = (Vector.of(hanger.eye), F64(hanger.sling.reach()) - allowance)
  var places = List<Vector>()
  for step in 0..48 {
    angle = tau * F64(step) / 48.0
    way = air.path(eye, eye + Vector { x: angle.cos(), y: angle.sin() } * reach) else continue
    places.push(along(way, reach))
  }

  places
}

fn is_taut(rope: Rope) -> Bool {
  path_length(rope.points.map(Vector.of)) <= shortest_by_search(rope.rigging) + 6.0
}

fn is_shortest(plan: Plan) -> Bool { is_taut(pulled(rigging_at_anchor(plan))) }

fn is_taut_at_every_stage(plan: Plan) -> Bool {
  climb = climb_of(plan)
  climb.stages.all(stage => is_taut(climb.poses[stage.pose].rope))
}

test "every route gets a rope, and a search finds none that's shorter" (seed: u16) {
  expect is_shortest(random_plan(seed, most_bolts: 6))
}

test "a search finds no shorter rope on a long route" (seed: u16) {
  set_time_limit(120s)
  expect is_shortest(long_plan(seed, most_bolts: 8))
}

test "carabiners that meet still settle" {
  expect is_shortest(random_plan(each(214, 1180, 2773, 4090), most_bolts: 16))
}

test "carabiners that meet don't hold each other short of the best place" {
  expect is_shortest(random_plan(each(1285, 8245, 20_650, 22_300, 27_370), most_bolts: 6))
}

// The bolts are in no order along the rope, so their carabiners keep running into each other.
test "a search finds no shorter rope through a tangle of slings at a roof's lip" (seed: u16) {
  set_time_limit(120s)
  var rng = random.new(seed), hangers = List<Hanger>()
  for _ in 0..2 + rng.below(5) {
    eye = Point { x: 5030 + rng.below(1000), y: 3000 + rng.below(2000) }
    hangers.push(Hanger { eye, sling: Sling.all[rng.below(5)] })
  }

  expect is_taut(pulled(Rigging { ..rigging_at_anchor(plan_of(roof, [])), hangers }))
}

test "a search finds no shorter rope at any stage of a route in tight cracks" (seed: u16) {
  set_time_limit(120s)
  expect is_taut_at_every_stage(tight_plan(seed))
}

test "carabiners that meet in a tight crack move on together" {
  expect is_taut_at_every_stage(tight_plan(each(18_994, 38_986, 61_240, 62_730, 142_694, 173_015)))
}

test "a carabiner settles right beside an edge" {
  expect is_shortest(random_plan(2500, most_bolts: 6))
}

test "a second sling just like the first, on the same bolt, makes no rope longer" (seed: u16) {
  rigging = rigging_at_anchor(random_plan(seed, most_bolts: 8))
  doubled = Rigging { ..rigging, hangers: rigging.hangers.flat_map(it => List.filled(2, it)) }
  expect path_length(pulled(doubled).points.map(Vector.of))
    .is_near(path_length(pulled(rigging).points.map(Vector.of)), 6.0)
}
