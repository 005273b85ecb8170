import ./fixtures {
  all_sharp, blind_crack, clearance, climb_of, comb, curtain, fresh_pose, high_ledge, long_plan,
  plan_of, random_cave, random_plan, roof, rope_meters, sharpened, wall,
}
import ./kit { Sling }

// The leader is at 3, 6 and 10 m, so they lift 1.9, 4.9 and 8.9 m of rope.
test "with slack slings, each stage drags by the weight of the rope" {
  climb = climb_of(plan_of(wall, [(300, :cm120), (600, :cm120)]))
  expect climb.stages.map(stage => stage.grams) == [615, 794, 1034]
  expect climb.stages.map(stage => climb.poses[stage.pose].rope.clips.size) == [0, 1, 2]
  expect climb.worst_stage() == 2 and climb.worst_grams() == 1034
}

test "bolts at the foot, in one place and at the anchor each have a stage" {
  bolts = [0, 2500, 2500, 3000].map(station => (station, Sling.cm18))
  climb = climb_of(sharpened(plan_of(roof, bolts), 2))
  ends = climb.stages.map(stage => climb.poses[stage.pose])
  expect ends.map(pose => Int(pose.station)) == [0, 2500, 2500, 3000, 3000]
  expect ends.map(pose => Int(pose.rope.clips.size)) == [0, 1, 1, 3, 3]
  expect climb.stages.map(stage => stage.sharp_edges.has(2)) == [false, true, true, true, true]
}

test "the leader goes up a plain wall in steps of 20 cm, and stops to clip" {
  stations = climb_of(plan_of(wall, [(50, :cm18)])).poses.map(pose => Int(pose.station))
  expect stations[..7] == [0, 20, 40, 50, 51, 60, 80] and stations.size == 53
}

test "a route with no bolts is one stage" { expect climb_of(plan_of(wall, [])).stages.size == 1 }

test "a sharp lip is reported for the stages in which the rope is on it" {
  plan = plan_of(roof, [(900, :cm18), (1500, :cm18), (2700, :cm18)])
  expect climb_of(plan).sharp_edges.is_empty()

  climb = climb_of(sharpened(plan, 2))
  expect climb.sharp_edges == [2]
  expect climb.stages.map(stage => stage.sharp_edges.has(2)) == [false, false, true, true]
}

test "a sharp corner that the rope stays away from isn't reported" {
  expect climb_of(sharpened(plan_of(roof, [(900, :cm60)]), 1)).sharp_edges.is_empty()
}

test "an edge is reported even if the rope has come off it by the end of the stage" {
  ledge = [(4000, 0), (4000, 3000), (2500, 3000), (2500, 6000), (5000, 9000)]
  climb = climb_of(sharpened(plan_of(ledge, [], belay_x: 5000), 1))
  expect climb.poses[climb.stages[0].pose].sharp_edges.is_empty()
  expect climb.stages[0].sharp_edges == [1]
}

test "a sling that lies on a sharp edge is reported, though the rope is clear of it" {
  ledge = [(4000, 0), (4000, 3000), (3000, 3000), (3000, 4000), (9000, 5000)]
  (plan, anchor) = (sharpened(plan_of(ledge, [(1020, :cm120)], belay_x: 7000), 1), 4000)
  pose = fresh_pose(Crag(plan), anchor)
  expect pose.rope.points.all(point => point.x > 5000) and pose.sharp_edges == [1]
}

fn misses_no_edge(plan: Plan, stride: Int) -> Bool {
  (crag, reported) = (Crag(plan), climb_of(plan).sharp_edges)
  for station in 0..plan.cliff.anchor() by stride {
    pose = Pose.laid_afresh(crag, station) else return false
    is_missed = pose.drag.bends.any(bend => {
      bend.cause is :edge(index) and plan.cliff.corners[index].is_sharp and not reported.has(index)
    })

    if is_missed { return false }
  }

  true
}

test "the rope wraps no sharp edge between the steps that isn't reported" (seed: u16) {
  set_time_limit(120s)
  expect misses_no_edge(random_plan(seed, most_bolts: 4), 131)
}

// In the first two, the leader squeezes into a crack. In the others, the contact is brief.
test "awkward routes are followed all the way" {
  set_time_limit(120s)
  expect misses_no_edge(random_plan(each(1116, 1535, 1860, 2357)), 6)
}

test "an edge that's only touched from inside a crack is reported" {
  set_time_limit(120s)
  expect misses_no_edge(random_plan(each(3432, 16_674, 17_387, 60_347, 64_338), most_bolts: 4), 131)
}

// The model lays a fresh rope at each of these stations, and every sharp edge that it touches has
// to be reported for that stage.
fn expect_all_reported(plan: Plan, from: Station, to: Station) {
  (crag, climb) = (Crag(plan), climb_of(plan))
  var contacts = 0
  for station in from..=to {
    stage = climb.stages[plan.bolts.count(bolt => bolt.station < station)]
    for edge in fresh_pose(crag, station).sharp_edges {
      expect stage.sharp_edges.has(edge) and climb.sharp_edges.has(edge)
      contacts += 1
    }
  }

  expect contacts > 0
}

test "an edge that's only touched while the leader swings out in a crack is reported" {
  expect Pose.laid_afresh(Crag(blind_crack()), 8890)?.sharp_edges == [8]
  expect climb_of(blind_crack()).sharp_edges == [8]
  expect_all_reported(blind_crack(), 8000, 9000)
}

test "an edge that's only brushed between two of the usual steps is reported" {
  (seed, edge, from) = each((726, 11, 12_200), (867, 8, 6800), (1219, 1, 3800))
  var plan = random_plan(seed)
  for index in 0..plan.cliff.corners.size { plan.set_sharp(index, index == edge) }
  expect_all_reported(plan, from, from + 200)
}

test "an edge that's touched for just 4 cm of the climb is reported" {
  plan = sharpened(plan_of(high_ledge, [(3557, :cm120)], belay_x: 12_158), 4)
  expect_all_reported(plan, 4000, 4200)
}

// A rope is only worked out to a millimeter or two, so two that are laid for the same station can
// disagree about an edge that's 34 or 35 mm away.
test "at every station, a sharp edge that's within 33 mm is reported for its stage" (
  seed: u16,
  side: u8,
) {
  set_time_limit(120s)
  expect_reported_along_side(all_sharp(random_plan(seed, most_bolts: 4)), side)
}

test "an edge within 33 mm is reported on a long route, whose steps are further apart" (
  seed: u16,
  side: u8,
) {
  set_time_limit(180s)
  expect_reported_along_side(all_sharp(long_plan(seed, most_bolts: 4)), side)
}

test "an edge within 33 mm is reported on a face that's over a kilometer long" {
  set_time_limit(120s)
  expect_reported_along_side(all_sharp(comb()), each(0, 2, 4, 56))
}

fn expect_reported_along_side(plan: Plan, side: u8) {
  (crag, climb) = (Crag(plan), climb_of(plan))
  first = Int(side) % (plan.cliff.corners.size - 1) * 1000
  for station in first..=first + 1000 {
    stage = climb.stages[plan.bolts.count(bolt => bolt.station < station)]
    pose = fresh_pose(crag, station)
    for edge, corner in plan.cliff.corners {
      gap = clearance(pose.rope, corner.at)
      if gap <= 33.0 { expect stage.sharp_edges.has(edge) }
      if not gap.is_near(35.0, 0.001) { expect pose.sharp_edges.has(edge) == (gap < 35.0) }
    }
  }
}

test "marking edges sharp changes no stage's drag" (seed: u16) {
  plan = random_plan(seed)
  expect climb_of(all_sharp(plan)).stages.map(stage => stage.grams)
    == climb_of(plan).stages.map(stage => stage.grams)
}

test "slack slings stay in order when the leader is under a very low roof" {
  expect Climb.of(Crag(random_plan(each(9509, 17_945, 55_462)))) is not none
}

// Each pair has the drag at the end of a stage, and that of a rope that's laid afresh there.
fn with_fresh_drags(plan: Plan) -> List<(Drag, Drag)> {
  (crag, climb) = (Crag(plan), climb_of(plan))
  climb.stages.map(stage => {
    pose = climb.poses[stage.pose]
    (pose.drag, fresh_pose(crag, pose.station).drag)
  })
}

test "a rope that has followed the leader is as taut as one that's laid afresh" (seed: u16) {
  for (followed, fresh) in with_fresh_drags(random_plan(seed)) {
    expect rope_meters(followed).is_near(rope_meters(fresh), 0.05)
  }
}

test "carabiners that have met part again as the leader goes on" {
  for (followed, fresh) in with_fresh_drags(random_plan(each(1292, 1976, 2035, 8412))) {
    expect (followed.grams - fresh.grams).abs() <= fresh.grams / 100
  }
}

test "a rope is found at every step of a short route, however crowded" (seed: u16) {
  set_time_limit(120s)
  expect Climb.of(Crag(random_plan(seed, most_bolts: 16, most_corners: 40))) is not none
}

test "a rope is found at every step of a long route" (seed: u16) {
  set_time_limit(180s)
  expect Climb.of(Crag(long_plan(seed))) is not none
}

test "a belayer who's put right up against hanging rock still has a rope" {
  expect climb_of(sharpened(plan_of(curtain, [], belay_x: 4995), 4)).sharp_edges == [4]
}

test "a rope is found wherever the belayer is put among hanging rock" (seed: u16) {
  var plan = random_cave(seed)
  for corner in copy plan.cliff.corners {
    for offset in -45..=45 by 15 {
      plan.move_belayer(corner.at.x + offset)
      crag = Crag(plan)
      expect Pose.laid_afresh(crag, 0) is not none
        and Pose.laid_afresh(crag, plan.cliff.anchor()) is not none
    }
  }
}

// The bolt's eye is 35.5 mm from the edge. At first its sling slants past at under 36 mm, which is
// in real doubt, but by station 1300 it leads away.
test "a bolt that's just clear of a sharp edge adds no steps once its sling leads away" {
  plan = plan_of([(2000, 0), (2000, 3800), (2000, 10_000)], [(995, :cm180)], belay_x: 9000)
  expect climb_of(sharpened(plan, 1)).poses.count(pose => pose.station >= 1300)
    == climb_of(plan).poses.count(pose => pose.station >= 1300)
}

// A search of every place within the slings' reach gives 916 g.
test "two carabiners on like slings in one place don't hold each other back" {
  corners = [
    (6200, 0), (6900, 2300), (7700, 1300), (7900, 1500), (6700, 2900), (2500, 1400), (5200, 3600),
    (600, 3000), (3300, 4800), (3500, 4000), (6300, 4600), (8300, 5000),
  ]
  bolts: List<(Int, Sling)> = [
    (394, :cm120), (1794, :cm18), (1794, :cm18), (1894, :cm30), (1994, :cm120),
  ]
  grams = climb_of(plan_of(corners, bolts, belay_x: 9300)).pose_exactly_at(1994)?.drag.grams
  expect grams is some(900..=930)
}

test "two slings that would pass each other on a straight rope leave it straight" {
  corners = [(3870, 0), (5176, 1430), (5000, 800), (6136, 295), (5051, 3439)]
  climb = climb_of(plan_of(corners, [(0, :cm180), (1500, :cm60), (2000, :cm60)], belay_x: 7556))
  drag = climb.poses[climb.stages[2].pose].drag
  expect drag.grams is 706..=710 and rope_meters(drag).is_near(3.164, 0.002)
  expect drag.bends.map(bend => (bend.cause, bend.degrees.round())) == [(:edge(3), 44.0)]
}
