// The picture of the route.
import ./lead_rope { LeadRope }
import ./paper
import ./people { Belayer, Leader }
import ./rock { Rock }
import ./scenery { Ground, Ruler, Valley }
import ../leader
import ../rules/vector { Vector }
import ../session

pub view Sketch() {
  <svg
    class="sketch"
    viewBox="{paper.left} {paper.top} {paper.width} {paper.height}"
    role="group"
    aria-label="The cliff, from the side"
  >
    <Valley/>
    <Ruler/>
    <Rock cliff={session.plan.cliff}/>
    <Ground/>
    <Belayer at={session.crag.face.belay_point(session.plan.belay_x)}/>
    if leader.pose is some(pose) {
      <Leader
        face={session.crag.face}
        station={pose.station}
        harness={Vector.of(pose.rope.rigging.climber)}
      />
      <LeadRope rope={pose.rope} drag={pose.drag}/>
    }
  </svg>
}
