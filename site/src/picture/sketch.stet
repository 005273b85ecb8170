// The picture of the route, in a frame where it can be zoomed.
import page
import extra/zoomable { Zoom, Zoomable }
import ./lead_rope { LeadRope }
import ./marks { BendLabels, EdgeRings, SharpSigns }
import ./paper
import ./people { Belayer, Leader }
import ./rock { Rock }
import ./scenery { Ground, Ruler, Valley }
import ../leader
import ../rules/vector { Vector }
import ../session

pub view Sketch() {
  var zoom = Zoom()
  var unzoomed_pixel = 25.0
  live pixel = @unzoomed_pixel / @zoom.scale

  task measure {
    await page.watch_rect("#frame", found => if found is some(box) {
      @unzoomed_pixel = paper.pixel_in(box.width, box.height)
    })
  }

  <div id="frame" class="frame">
    <Zoomable label="Zoom and pan" zoom={edit @zoom} most={5.0} fills>
      <svg
        class="sketch"
        viewBox="{paper.left} {paper.top} {paper.width} {paper.height}"
        role="group"
        aria-label="The cliff, from the side"
      >
        <Valley/>
        <Ruler pixel={@pixel}/>
        <Rock cliff={session.plan.cliff}/>
        <Ground/>
        <Belayer at={session.crag.face.belay_point(session.plan.belay_x)}/>
        <Ascent pixel={@pixel}/>
        <SharpSigns crag={session.crag} pixel={@pixel}/>
      </svg>
    </Zoomable>
  </div>
}

view Ascent(pixel: F64) {
  climb = session.climb else return
  pose = leader.pose else return

  <Leader
    face={session.crag.face}
    station={pose.station}
    harness={Vector.of(pose.rope.rigging.climber)}
  />
  <EdgeRings climb={climb} pose={pose} pixel={pixel}/>
  <LeadRope rope={pose.rope} drag={pose.drag}/>
  <BendLabels crag={session.crag} pose={pose} pixel={pixel}/>
}
