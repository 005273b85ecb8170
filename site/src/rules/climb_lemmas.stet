// What must never happen to someone who relies on a climb. These follow from the claims on its
// type, and are worded apart from them, so that a slip in one of those would show here.
import ./climb { Climb }
import ./face { Face }
import ./sharp { is_on_sharp_edge }

// A bolt that's below the leader has a sling from its eye to the rope.
pub proof fn no_passed_bolt_is_skipped(climb: Climb, moment: Size, number: Size) {
  require moment < climb.poses.size and number < climb.plan.bolts.size
  require climb.plan.bolts[number].station < climb.poses[moment].station

  spec rope = climb.poses[moment].rope
  spec eye = Face(climb.plan.cliff).point_at(climb.plan.bolts[number].station).rounded()
  claim rope.clips.get(number) is some(clip)
    and clip.sling.first() == eye
    and clip.sling.last() == rope.points.get(clip.point)
}

// A contact shows in the summary, and on the stage that leads to the next bolt to clip.
pub proof fn no_contact_is_left_off_its_stage(climb: Climb, moment: Size, edge: Size) {
  require moment < climb.poses.size and is_on_sharp_edge(climb.poses[moment].rope, edge)
  claim climb.sharp_edges.has(edge)
  claim climb.stages[climb.poses[moment].rope.clips.size].sharp_edges.has(edge)
}

// The drag for a bolt is felt with every lower bolt clipped, and before that bolt is.
pub proof fn no_stage_has_the_wrong_rope(climb: Climb, number: Size) {
  require number < climb.plan.bolts.size

  spec bolts = climb.plan.bolts
  spec clipped = climb.poses[climb.stages[number].pose].rope.clips.size
  claim clipped <= number
  claim every lower in 0..number {
    lower < clipped or bolts[lower].station == bolts[number].station
  }
}
