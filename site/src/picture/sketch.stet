// The picture of the route, in a frame where it can be zoomed.
import page
import extra/zoomable { Zoom, Zoomable }
import ./handles { Anchor, BelayerHandle, Bolts, Corners, Ghost }
import ./lead_rope { LeadRope, Preview }
import ./marks { BendLabels, EdgeRings, SharpSigns }
import ./paper
import ./people { Belayer, Leader }
import ./rock { Rock }
import ./scenery { Ground, Ruler, Valley }
import ../editing
import ../leader
import ../rules/vector { Vector }
import ../session
import ../suggesting
import ../targets { Target }

pub view Sketch() {
  var zoom = Zoom()
  var unzoomed_pixel = 25.0
  live pixel = @unzoomed_pixel / @zoom.scale

  task measure {
    await page.watch_rect("#frame", found => if found is some(box) {
      @unzoomed_pixel = paper.pixel_in(box.width, box.height)
    })
  }

  <div id="frame" class="frame">
    <Zoomable label="Zoom and pan" zoom={edit @zoom} most={5.0} fills>
      <Canvas pixel={@pixel}/>
    </Zoomable>
  </div>
}

// `pixel` is how many millimeters of cliff one pixel covers.
view Canvas(pixel: F64) {
  var pointer: Vector? = none
  live hovered = if @pointer is some(place) and not editing.is_dragging {
    target_at(place, false)
  } else {
    none
  }

  fn target_at(place: Vector, is_finger: Bool) -> Target? {
    targets.target_at(session.crag, editing.tool, place, pixel, if is_finger { 22.0 } else { 13.0 })
  }

  // A press that picks nothing up goes on to the frame, which pans.
  fn press(event: PointerEvent) {
    if event.button != 0 { return }
    place = paper.place_of(event)
    if editing.is_dragging {
      event.stop_propagation()
    } else if target_at(place, event.touch) is some(target) {
      event.stop_propagation()
      editing.start_drag(target, event.id, place)
    }
  }

  fn follow(event: PointerEvent) {
    @pointer = if event.touch { none } else { paper.place_of(event) }
    editing.drag_to(event.id, paper.place_of(event), 3.0 * pixel)
  }

  <svg
    class="sketch"
    class.can-grab={@hovered is some(:piece(_))}
    class.can-add={@hovered is some(:new_bolt(_) | :new_corner(_))}
    class.dragging={editing.is_dragging}
    viewBox="{paper.left} {paper.top} {paper.width} {paper.height}"
    role="group"
    aria-label="The cliff, from the side"
    on.pointerdown={press(event)}
    on.pointermove={follow(event)}
    on.pointerup={editing.finish_drag(event.id)}
    on.pointercancel={editing.cancel_drag()}
    on.pointerleave={@pointer = none}
  >
    <Valley/>
    <Ruler pixel={pixel}/>
    <Rock cliff={session.plan.cliff}/>
    <Ground/>
    <Anchor at={session.crag.face.point_at(session.plan.cliff.anchor())}/>
    <Belayer at={targets.position(session.crag, :belayer)}/>
    <Ascent pixel={pixel}/>
    <SharpSigns crag={session.crag} pixel={pixel}/>
    <BelayerHandle crag={session.crag} pixel={pixel}/>
    <Bolts crag={session.crag} pixel={pixel}/>
    if editing.tool == :rock { <Corners crag={session.crag} pixel={pixel}/> }
    if @hovered is some(target) {
      <Ghost crag={session.crag} target={target} pixel={pixel}/>
    }
  </svg>
}

view Ascent(pixel: F64) {
  climb = session.climb else return
  pose = leader.pose else return

  <Leader
    face={session.crag.face}
    station={pose.station}
    harness={Vector.of(pose.rope.rigging.climber)}
  />
  <EdgeRings climb={climb} pose={pose} pixel={pixel}/>
  <LeadRope rope={pose.rope} drag={pose.drag}/>
  if suggesting.preview is some(preview) {
    <Preview rope={preview.rope} present={pose.rope}/>
  } else {
    <BendLabels crag={session.crag} pose={pose} pixel={pixel}/>
  }
}
