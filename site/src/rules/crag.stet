// A plan, with what's needed to lay its rope for a climber anywhere on the face.
import ./air { Air }
import ./cliff { Station }
import ./face { Face }
import ./plan { Plan }
import ./rope { Hanger, Rigging, Rope }
import ./taut { Memory, pull_taut }

pub type Crag { pub readonly plan: Plan, pub readonly face: Face, air: Air }

pub fn Crag.new(take plan: Plan) -> Crag {
  claim result.plan == old plan

  Crag { face: Face(plan.cliff), air: Air(plan.cliff), plan }
}

// The climber has clipped every bolt that they've passed, but not one that they've only just
// reached.
pub fn Crag.rope_at(self, station: Station, edit memory: Memory) -> Rope? {
  spec passed = @plan.bolts.filter(bolt => bolt.station < station)
  claim if result is some(rope) {
    rope.rigging.cliff == @plan.cliff
      and rope.rigging.hangers.size == passed.size
      and every i, bolt in passed { rope.rigging.hangers[i].sling == bolt.sling }
  }

  clipped = @plan.bolts.filter(bolt => bolt.station < station)
  rigging = Rigging {
    cliff: @plan.cliff,
    belayer: @face.belay_point(@plan.belay_x).rounded(),
    hangers: clipped.map(bolt => Hanger {
      eye: @face.point_at(bolt.station).rounded(),
      sling: bolt.sling,
    }),
    climber: @face.harness_at(station).rounded(),
  }

  pull_taut(@air, rigging, edit memory)
}
