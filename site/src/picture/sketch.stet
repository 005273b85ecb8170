// The picture of the route.
import ./lead_rope { LeadRope }
import ./paper
import ./rock { Rock }
import ./scenery { Ground, Ruler, Valley }
import ../session

pub view Sketch() {
  <svg
    class="sketch"
    viewBox="{paper.left} {paper.top} {paper.width} {paper.height}"
    role="group"
    aria-label="The cliff, from the side"
  >
    <Valley/>
    <Ruler/>
    <Rock cliff={session.plan.cliff}/>
    <Ground/>
    if session.climb?.poses.last() is some(pose) { <LeadRope rope={pose.rope} drag={pose.drag}/> }
  </svg>
}
