// Lays the rope at each step of a climb, with more steps wherever it could brush a sharp edge.
import ./climb { Pose }
import ./crag { Crag, is_rigged_for }
import ./geometry { Point }
import ./plan { Plan }
import ./rope { Rope }
import ./steps { is_step, parts_of_a_step_are_steps, usual_stations }
import ./sweep { swaths }
import ./taut { Memory }

// The poses go up in steps from the foot to the anchor, and each has the plan's rope for its
// station.
pub spec fn follows_leader(poses: [Pose], plan: Plan) -> Bool {
  poses.size > 0
    and poses[0].station == 0
    and poses[poses.size - 1].station == plan.cliff.anchor()
    and every i in 1..poses.size { is_step(plan, poses[i - 1].station, poses[i].station) }
    and every pose in poses {
      pose.station <= plan.cliff.anchor() and is_rigged_for(pose.rope.rigging, plan, pose.station)
    }
}

pub spec fn hides_nothing_before(end: Int, poses: [Pose]) -> Bool {
  every i in 1..min(end, poses.size) { hides_nothing(poses, poses[i - 1], poses[i]) }
}

// Either there's no station between the two, or each sharp edge that the rope sweeps near on the
// way is touched by a pose with as many clips, which is one in the same stage.
spec fn hides_nothing(poses: [Pose], low: Pose, high: Pose) -> Bool {
  high.station <= low.station + 1 or every index, corner in high.rope.rigging.cliff.corners {
    if corner.is_sharp and sweeps_near(low.rope, high.rope, corner.at) {
      any pose in poses {
        pose.rope.clips.size == high.rope.clips.size and pose.sharp_edges.has(index)
      }
    }
  }
}

spec fn sweeps_near(low: Rope, high: Rope, point: Point) -> Bool {
  any swath in swaths(low, high) { swath.may_touch(point) }
}

// This is none if a rope couldn't be laid somewhere.
pub fn follow_leader(crag: Crag) -> List<Pose>? {
  with_doubtful_steps_halved(crag, try usual_poses(crag))
}

fn usual_poses(crag: Crag) -> List<Pose>? {
  claim if result is some(poses) { follows_leader(poses, crag.plan) }

  stations = usual_stations(crag)
  var poses = List<Pose>(), memory = Memory()
  for done, station in stations {
    invariant poses.size == done
    invariant every i, pose in poses {
      pose.station == stations[i] and is_rigged_for(pose.rope.rigging, crag.plan, pose.station)
    }

    poses.push(try Pose.laid_from_memory(crag, station, edit memory))
  }

  poses
}

// A step that could hide a contact is halved until it couldn't, or there's no station left inside
// it. The ropes that are already laid stay as they are, so marking an edge sharp changes no drag.
fn with_doubtful_steps_halved(crag: Crag, take poses: List<Pose>) -> List<Pose>? {
  proved require follows_leader(poses, crag.plan)
  claim if result is some(finer) {
    follows_leader(finer, crag.plan) and hides_nothing_before(finer.size, finer)
  }

  var step = 1, memory = Memory()
  while step < poses.size {
    invariant 1 <= step <= poses.size and follows_leader(poses, crag.plan)
    invariant hides_nothing_before(step, poses)

    if may_hide_contact(poses, poses[step - 1], poses[step]) {
      middle = (poses[step - 1].station + poses[step].station) / 2
      split_step(crag.plan, edit poses, step, try Pose.laid_from_memory(crag, middle, edit memory))
      prove hides_nothing_before(step, poses)
    } else {
      proof one_more_step(poses, step)
      step += 1
    }
  }

  poses
}

proof fn one_more_step(poses: [Pose], step: Int) {
  require 1 <= step < poses.size and hides_nothing_before(step, poses)
  require hides_nothing(poses, poses[step - 1], poses[step])
  claim hides_nothing_before(step + 1, poses)
}

fn split_step(plan: Plan, edit poses: List<Pose>, step: Int, take middle: Pose) {
  proved require follows_leader(poses, plan) and 1 <= step < poses.size
  proved require hides_nothing_before(step, poses)
  proved require poses[step - 1].station < middle.station < poses[step].station
  proved require is_rigged_for(middle.rope.rigging, plan, middle.station)
  claim follows_leader(poses, plan) and step < poses.size and hides_nothing_before(step, poses)

  proof parts_of_a_step_are_steps(
    plan,
    poses[step - 1].station,
    middle.station,
    poses[step].station,
  )
  poses.insert(step, middle)
}

// Whether the rope could touch a sharp edge on its way from `low` to `high`, though none of the
// poses in that stage does.
fn may_hide_contact(poses: [Pose], low: Pose, high: Pose) -> Bool {
  claim result == not hides_nothing(poses, low, high)

  (corners, stage) = (high.rope.rigging.cliff.corners, high.rope.clips.size)
  if high.station <= low.station + 1 or not corners.any(corner => corner.is_sharp) { return false }
  swept = swaths(low.rope, high.rope)
  any index, corner in corners {
    corner.is_sharp
      and swept.any(swath => swath.may_touch(corner.at))
      and not poses.any(pose => pose.rope.clips.size == stage and pose.sharp_edges.has(index))
  }
}
