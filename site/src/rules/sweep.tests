import ./climb { Pose }
import ./crag { Crag }
import ./fixtures { clearance, climb_of, fresh_pose, long_plan, plan_of, random_plan, wall }
import ./plan { Plan }
import ./rope { Hanger, Rigging }

fn at(x: Int, y: Int) -> Point { Point { x, y } }

const eye = Point { x: 2030, y: 3000 }

fn rope_through(carabiner: Point, climber: Point) -> Rope {
  rigging = Rigging {
    cliff: plan_of(wall, []).cliff,
    belayer: at(6000, 1000),
    hangers: [Hanger { eye, sling: :cm180 }],
    climber,
  }

  clip = Clip { point: 1, sling: [eye, carabiner], is_taut: true }
  Rope.checked(rigging, [rigging.belayer, carabiner, climber], [clip]) else panic("refused")
}

fn is_swept(a: Rope, b: Rope, point: Point) -> Bool {
  swaths(a, b).any(swath => swath.may_touch(point))
}

test "when only the leader moves, only the last piece sweeps, from both of its places" {
  (a, b) =
    (rope_through(at(3000, 3000), at(3000, 6000)), rope_through(at(3000, 3000), at(3200, 6000)))
  expect swaths(a, a).is_empty() and swaths(a, b).size == 2
  expect is_swept(a, b, at(2770, 6000)) and is_swept(a, b, at(3430, 6000))
  expect not is_swept(a, b, at(2700, 6000)) and not is_swept(a, b, at(4500, 2000))

  // Halfway along, the piece moves half as far.
  expect is_swept(a, b, at(2870, 4500)) and not is_swept(a, b, at(2850, 4500))
}

test "a carabiner that moves further than the leader takes its sling and the rope below with it" {
  (a, b) =
    (rope_through(at(3500, 3000), at(3000, 6000)), rope_through(at(3500, 3300), at(3000, 6010)))
  expect is_swept(a, b, at(2765, 2830)) and is_swept(a, b, at(4650, 1870))
  expect is_swept(b, a, at(2765, 2830)) and is_swept(b, a, at(4650, 1870))
}

test "a step of 6 m sweeps all of that far" {
  (a, b) =
    (rope_through(at(3000, 3000), at(9000, 6000)), rope_through(at(3000, 3000), at(9000, 12_000)))
  expect is_swept(a, b, at(9000, 17_900)) and not is_swept(a, b, at(9000, 18_100))
}

// A brush within 35 mm is too rare to be drawn by chance. So this asks the same of every corner, at
// whatever distance up to 30 cm: between two steps, the rope comes no nearer to it than the swaths
// allow, give or take the 3 mm by which two ropes for one station can differ.
fn expect_within_swaths(crag: Crag, low: Pose, high: Pose) {
  swept = swaths(low.rope, high.rope)
  for station in low.station + 1..high.station by 9 {
    rope = fresh_pose(crag, station).rope
    for corner in crag.plan.cliff.corners {
      gap = clearance(rope, corner.at)
      at_steps = min(clearance(low.rope, corner.at), clearance(high.rope, corner.at))
      if gap > 300.0 or gap + 3.0 >= at_steps { continue }
      beyond_contact = (gap + 3.0).to_int_clamped() - contact_distance
      expect swept.any(it => {
        it.piece.comes_within(max(it.reach_at(corner.at) + beyond_contact, 0), corner.at)
      })
    }
  }
}

fn expect_climb_within_swaths(plan: Plan) {
  (crag, poses) = (Crag(plan), climb_of(plan).poses)
  for i in 1..poses.size {
    if poses[i].station > poses[i - 1].station + 1 {
      expect_within_swaths(crag, poses[i - 1], poses[i])
    }
  }
}

test "between two steps, a rope stays in its swaths" (seed: u16) {
  set_time_limit(120s)
  expect_climb_within_swaths(random_plan(seed, most_bolts: 4))
}

test "a rope on a long route stays in its swaths" (seed: u16) {
  set_time_limit(180s)
  expect_climb_within_swaths(long_plan(seed, most_bolts: 4, most_corners: 20))
}

test "a carabiner that rides up with the leader and then slides back stays in its swaths" {
  (seed, most_bolts) = each((48, 16), (156, 16), (1058, 16), (2901, 6))
  var plan = random_plan(seed, most_bolts: most_bolts)
  for index in 0..plan.cliff.corners.size { plan.set_sharp(index, false) }
  expect_climb_within_swaths(plan)
}
