// Follows a leader up the route, and works out the drag and the sharp edges all the way.
import ./cliff { Station, max_corners, stations_per_side }
import ./crag { Crag, is_rigged_for }
import ./friction { Bend, Drag }
import ./plan { Plan }
import ./rope { Rope }
import ./sharp { is_on_sharp_edge, sharp_edges }
import ./sweep { swaths }
import ./taut { Memory }

// The leader is followed in steps of this many millimeters, or in `max_steps` on a very long face.
const step_length = 200
const max_steps = 200

// One moment of the climb. These are the only ropes that the page shows.
pub type Pose {
  pub readonly station: Station,
  pub readonly rope: Rope,
  pub readonly drag: Drag,
  pub readonly sharp_edges: List<Size>,
}
  claim identical(@drag, Drag.of(@rope))
  claim every index in 0..max_corners { @sharp_edges.has(index) == is_on_sharp_edge(@rope, index) }

pub fn Pose.at(crag: Crag, station: Station) -> Pose? {
  var memory = Memory()
  pose_at(crag, station, edit memory)
}

fn pose_at(crag: Crag, station: Station, edit memory: Memory) -> Pose? {
  claim if result is some(pose) {
    pose.station == station and is_rigged_for(pose.rope.rigging, crag.plan, station)
  }

  rope = try crag.rope_at(station, edit memory)
  Pose { station, drag: Drag.of(rope), sharp_edges: sharp_edges(rope), rope }
}

// The climb up to a bolt, or to the anchor. `grams` is the drag at its end, where the leader pulls
// up rope to clip, and `pose` says which pose that is.
pub data Stage { pose: Size, grams: Int, sharp_edges: List<Size> }

// There's a stage for each bolt, and a last one for the anchor.
pub type Climb {
  pub readonly plan: Plan,
  pub readonly poses: List<Pose>,
  pub readonly stages: List<Stage>,
  pub readonly sharp_edges: List<Size>,
}
  claim @stages.size == @plan.bolts.size + 1
  claim every stage in @stages { @poses.get(stage.pose)?.drag.grams == stage.grams }
  claim every pose in @poses { is_rigged_for(pose.rope.rigging, @plan, pose.station) }
  // A sharp edge is reported if the rope or a sling touches it at any moment, and not otherwise.
  claim every index in 0..max_corners {
    @sharp_edges.has(index) == any pose in @poses { is_on_sharp_edge(pose.rope, index) }
  }

// This is none if a rope couldn't be laid somewhere.
pub fn Climb.of(crag: Crag) -> Climb? {
  claim if result is some(climb) { climb.plan == crag.plan }

  var poses = List<Pose>(), memory = Memory()
  for station in checkpoints(crag) { poses.push(try pose_at(crag, station, edit memory)) }
  try halve_doubtful_steps(crag, edit poses)

  var stages = List<Stage>()
  for bolt in crag.plan.bolts {
    stages.push(try stage_up_to(bolt.station, poses, stages.last()))
  }

  stages.push(try stage_up_to(crag.plan.cliff.anchor(), poses, stages.last()))
  Climb { plan: crag.plan, stages, sharp_edges: edges_touched(poses), poses }
}

// A step that could hide a contact is halved until it couldn't, or there's no station left inside
// it. The ropes that are already laid stay as they are, so marking an edge sharp changes no drag.
fn halve_doubtful_steps(crag: Crag, edit poses: List<Pose>) -> ()? {
  var step = 1, memory = Memory()
  while step < poses.size {
    (low, high) = (poses[step - 1].station, poses[step].station)
    if high > low + 1 and may_hide_contact(poses, poses[step - 1].rope, poses[step].rope) {
      poses.insert(step, try pose_at(crag, (low + high) / 2, edit memory))
    } else {
      step += 1
    }
  }

  ()
}

// Whether the rope could touch a sharp edge on its way from `low` to `high`, though none of the
// poses in that stage does.
fn may_hide_contact(poses: [Pose], low: Rope, high: Rope) -> Bool {
  corners = high.rigging.cliff.corners
  if not corners.any(corner => corner.is_sharp) { return false }
  swept = swaths(low, high)
  any index, corner in corners {
    corner.is_sharp
      and swept.any(swath => swath.may_touch(corner.at))
      and not poses.any(it => it.rope.clips.size == high.clips.size and it.sharp_edges.has(index))
  }
}

// The rope can lie on an edge partway through a stage and be off it by the end, as when the leader
// stands at the back of a ledge. So it's laid just before and just after each clip and each swing,
// and in small steps along each side.
fn checkpoints(crag: Crag) -> List<Station> {
  cliff = crag.plan.cliff
  var stations = Set.of([cliff.anchor()])
  for bolt in crag.plan.bolts {
    stations.add(bolt.station)
    stations.add(min(bolt.station + 1, cliff.anchor()))
  }

  lengths = List.filled_by(cliff.corners.size - 1, side => cliff.side_length(side))
  step = max(step_length, lengths.sum() / max_steps)
  for side, length in lengths {
    count = max(length.ceil_div(step), 4)
    for i in 0..count {
      stations.add(side * stations_per_side + i * stations_per_side / count)
    }
  }

  for station in crag.face.swings() {
    stations.add(station)
    stations.add(station + 1)
  }

  stations.keys().sorted()
}

fn stage_up_to(end: Station, poses: [Pose], previous: read Stage?) -> Stage? {
  last = try poses.find_where(pose => pose.station == end)
  first = if previous is some(stage) { min(stage.pose + 1, last) } else { 0 }
  Stage {
    pose: last,
    grams: poses[last].drag.grams,
    sharp_edges: edges_touched(poses[first..=last]),
  }
}

fn edges_touched(poses: [Pose]) -> List<Size> {
  claim every index in 0..max_corners {
    result.has(index) == any pose in poses { pose.sharp_edges.has(index) }
  }

  var edges = List<Size>()
  for index in 0..max_corners {
    if poses.any(pose => pose.sharp_edges.has(index)) { edges.push(index) }
  }

  edges
}

// The most drag at any stage. It's the figure that the page leads with, and that advice has to
// lower.
pub fn Climb.worst_grams(self) -> Int {
  claim every stage in @stages { stage.grams <= result }
  claim any stage in @stages { stage.grams == result }

  @stages[@worst_stage()].grams
}

// Of two stages with the same drag, this is the lower.
pub fn Climb.worst_stage(self) -> Size {
  var worst = 0
  for i, stage in @stages {
    if stage.grams > @stages[worst].grams { worst = i }
  }

  worst
}

// The first pose that's at this station or above it, or else the last.
pub fn Climb.pose_from(self, station: Station) -> Size {
  @poses.find_where(pose => pose.station >= station) else @poses.size - 1
}

// The stage that this pose is part of.
pub fn Climb.stage_of(self, pose: Size) -> Size {
  @stages.find_where(stage => stage.pose >= pose) else @stages.size - 1
}

pub type Surface = carabiner | rock | sharp_rock

// What the rope runs over at one of this pose's bends.
pub fn Pose.surface(self, bend: Bend) -> Surface {
  match bend.cause {
    :clip(_) => :carabiner
    :edge(index) => if @sharp_edges.has(index) { :sharp_rock } else { :rock }
  }
}
