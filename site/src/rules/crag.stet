// A plan, with what's needed to lay its rope for a climber anywhere on the face.
import ./air { Air }
import ./cliff { Station }
import ./face { Face }
import ./geometry { Point }
import ./plan { Plan }
import ./rope { Hanger, Rigging, Rope }
import ./taut { Memory, pull_taut }

pub type Crag {
  pub readonly plan: Plan,
  pub readonly face: Face,
  pub readonly belayer: Point,
  air: Air,
}
  claim identical(@face, Face(@plan.cliff))
  claim @belayer == @face.belay_point(@plan.belay_x)

pub fn Crag.new(take plan: Plan) -> Crag {
  claim result.plan == old plan

  face = Face(plan.cliff)
  Crag { belayer: face.belay_point(plan.belay_x), face, air: Air(plan.cliff), plan }
}

// Whether this is the plan's rock and belayer, with the climber at this station. They've clipped
// every bolt that they've passed, in order and with its own sling, but not one that they've only
// just reached.
pub spec fn is_rigged_for(rigging: Rigging, plan: Plan, station: Station) -> Bool {
  face = Face(plan.cliff)
  rigging.cliff == plan.cliff
    and rigging.belayer == face.belay_point(plan.belay_x)
    and rigging.climber == face.harness_at(station).rounded()
    and rigging.hangers.size <= plan.bolts.size
    and every i, bolt in plan.bolts { (i < rigging.hangers.size) == (bolt.station < station) }
    and every i, hanger in rigging.hangers {
      hanger.eye == face.point_at(plan.bolts[i].station).rounded()
        and hanger.sling == plan.bolts[i].sling
    }
}

pub fn Crag.rope_at(self, station: Station, edit memory: Memory) -> Rope? {
  claim if result is some(rope) { is_rigged_for(rope.rigging, @plan, station) }

  clipped = @plan.bolts[..@plan.bolts.partition_point(bolt => bolt.station < station)]
  rigging = Rigging {
    cliff: @plan.cliff,
    belayer: @belayer,
    hangers: clipped.map(bolt => Hanger {
      eye: @face.point_at(bolt.station).rounded(),
      sling: bolt.sling,
    }),
    climber: @face.harness_at(station).rounded(),
  }

  pull_taut(@air, rigging, edit memory)
}
