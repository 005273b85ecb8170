// Follows a leader up the route, and works out the drag and the sharp edges all the way.
import ./cliff { Station, max_corners }
import ./crag { Crag, is_rigged_for }
import ./following { follow_leader, follows_leader, hides_nothing_before }
import ./friction { Bend, Drag }
import ./plan { Plan }
import ./rope { Rope }
import ./sharp { is_on_sharp_edge, sharp_edges }
import ./taut { Memory }

// One moment of a climb. These are the only ropes that the page shows.
pub type Pose {
  pub readonly station: Station,
  pub readonly rope: Rope,
  pub readonly drag: Drag,
  pub readonly sharp_edges: List<Size>,
}
  claim identical(@drag, Drag.of(@rope))
  claim every index in 0..max_corners { @sharp_edges.has(index) == is_on_sharp_edge(@rope, index) }

pub fn Pose.laid_afresh(crag: Crag, station: Station) -> Pose? {
  claim if result is some(pose) {
    pose.station == station and is_rigged_for(pose.rope.rigging, crag.plan, station)
  }

  var memory = Memory()
  Pose.laid_from_memory(crag, station, edit memory)
}

// The search starts from the last rope that `memory` has, which is quicker if that was nearby.
pub fn Pose.laid_from_memory(crag: Crag, station: Station, edit memory: Memory) -> Pose? {
  claim if result is some(pose) {
    pose.station == station and is_rigged_for(pose.rope.rigging, crag.plan, station)
  }

  rope = try crag.rope_at(station, edit memory)
  Pose { station, drag: Drag.of(rope), sharp_edges: sharp_edges(rope), rope }
}

// The climb up to a bolt, or to the anchor. `grams` is the drag at its end, where the leader pulls
// up rope to clip, and `pose` says which pose that is.
pub data Stage { pose: Size, grams: Int, sharp_edges: List<Size> }

// There's a stage for each bolt, and a last one for the anchor.
pub type Climb {
  pub readonly plan: Plan,
  pub readonly poses: List<Pose>,
  pub readonly stages: List<Stage>,
  pub readonly sharp_edges: List<Size>,
}
  claim follows_leader(@poses, @plan)
  claim hides_nothing_before(@poses.size, @poses)
  claim @stages.size == @plan.bolts.size + 1
  claim every number, stage in @stages { is_stage(stage, number, @poses, @plan) }
  // A sharp edge is reported if the rope or a sling touches it at any moment, and not otherwise.
  claim every index in 0..max_corners {
    @sharp_edges.has(index) == any pose in @poses { is_on_sharp_edge(pose.rope, index) }
  }

// A stage ends at its own bolt, has the drag that's felt there, and has the sharp edges that are
// touched on the way to it.
spec fn is_stage(stage: Stage, number: Int, poses: [Pose], plan: Plan) -> Bool {
  stage.pose < poses.size
    and poses[stage.pose].station == goal(plan, number)
    and poses[stage.pose].drag.grams == stage.grams
    and every index in 0..max_corners {
      stage.sharp_edges.has(index) == any pose in poses {
        is_in_stage(pose.station, number, plan) and is_on_sharp_edge(pose.rope, index)
      }
    }
}

spec fn goal(plan: Plan, number: Int) -> Int {
  if 0 <= number < plan.bolts.size { plan.bolts[number].station } else { plan.cliff.anchor() }
}

// Where two bolts are in one place, the second one's stage is just that place.
spec fn is_in_stage(station: Int, number: Int, plan: Plan) -> Bool {
  station == goal(plan, number)
    or (station < goal(plan, number) and (number == 0 or station > goal(plan, number - 1)))
}

// This is none if a rope couldn't be laid somewhere.
pub fn Climb.of(crag: Crag) -> Climb? {
  claim if result is some(climb) { climb.plan == crag.plan }

  poses = try follow_leader(crag)
  var stages = List<Stage>()
  for number in 0..=crag.plan.bolts.size { stages.push(try nth_stage(crag.plan, number, poses)) }
  Climb {
    plan: crag.plan,
    stages,
    sharp_edges: edges_touched(poses, 0, crag.plan.cliff.anchor()),
    poses,
  }
}

fn nth_stage(plan: Plan, number: Size, poses: [Pose]) -> Stage? {
  proved require number <= plan.bolts.size
  claim if result is some(stage) { is_stage(stage, number, poses, plan) }

  end = plan.bolts.get(number)?.station else plan.cliff.anchor()
  start = if number == 0 { 0 } else { min(plan.bolts[number - 1].station + 1, end) }
  last = try poses.find_where(pose => pose.station == end)
  Stage { pose: last, grams: poses[last].drag.grams, sharp_edges: edges_touched(poses, start, end) }
}

fn edges_touched(poses: [Pose], start: Station, end: Station) -> List<Size> {
  claim every index in 0..max_corners {
    result.has(index) == any pose in poses {
      start <= pose.station <= end and is_on_sharp_edge(pose.rope, index)
    }
  }

  var edges = List<Size>()
  for index in 0..max_corners {
    if poses.any(pose => start <= pose.station <= end and pose.sharp_edges.has(index)) {
      edges.push(index)
    }
  }

  edges
}

// The most drag at any stage. It's the figure that the page leads with, and that advice has to
// lower.
pub fn Climb.worst_grams(self) -> Int {
  claim every stage in @stages { stage.grams <= result }
  claim any stage in @stages { stage.grams == result }

  @stages[@worst_stage()].grams
}

// Of two stages with the same drag, this is the lower.
pub fn Climb.worst_stage(self) -> Size {
  claim result < @stages.size
  claim every stage in @stages { stage.grams <= @stages[result].grams }

  var worst = 0
  for i, stage in @stages {
    if stage.grams > @stages[worst].grams { worst = i }
  }

  worst
}

// The position of the first pose that's at this station or above it, or else the last.
pub fn Climb.pose_index_at_or_above(self, station: Station) -> Size {
  claim result < @poses.size and @poses[result].station >= min(station, @plan.cliff.anchor())
  claim every i in 0..result { @poses[i].station < station }

  @poses.find_where(pose => pose.station >= station) else @poses.size - 1
}

// How the rope lies with the leader at just this station. It's laid afresh if there's no step here,
// since two climbs of one route can have different steps near a sharp edge.
pub fn Climb.pose_exactly_at(self, station: Station) -> Pose? {
  claim if result is some(pose) {
    pose.station == station and is_rigged_for(pose.rope.rigging, @plan, station)
  }

  if @poses.first_where(pose => pose.station == station) is some(pose) { return pose }
  Pose.laid_afresh(Crag(@plan), station)
}

// The stage that this pose is part of.
pub fn Climb.stage_of(self, pose: Size) -> Size {
  claim result < @stages.size
  claim if @poses.get(pose) is some(it) { is_in_stage(it.station, result, @plan) }

  @poses.get(pose)?.rope.clips.size else @stages.size - 1
}

pub type Surface = carabiner | rock | sharp_rock

// What the rope runs over at one of this pose's bends.
pub fn Pose.surface(self, bend: Bend) -> Surface {
  match bend.cause {
    :clip(_) => :carabiner
    :edge(index) => if @sharp_edges.has(index) { :sharp_rock } else { :rock }
  }
}
