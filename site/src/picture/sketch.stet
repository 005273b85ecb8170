// The picture of the route, in a frame where it can be zoomed.
import page
import extra/zoomable { Zoom, Zoomable }
import ./handles { Anchor, BelayerHandle, Bolts, Corners, Ghost, Stems }
import ./lead_rope { LeadRope, Preview }
import ./marks { BendLabels, EdgeRings, SharpSigns }
import ./numbers { place_numbers }
import ./paper
import ./people { Belayer, Leader }
import ./rock { Rock }
import ./scenery { Ground, Ruler, Valley }
import ./touch { TouchFrame }
import ../editing
import ../leader
import ../rules/sheet { Sheet }
import ../rules/vector { Vector }
import ../session
import ../suggesting
import ../targets { Target }

pub view Sketch() {
  var zoom = Zoom()
  var frame = (592.0, 752.0)
  live pixel = paper.pixel_in(session.sheet, @frame.0, @frame.1) / @zoom.scale

  // On any sheet, the closest view shows as much rock.
  live most_zoom = 5.0 * session.sheet.scale()

  task limit_zoom {
    restart on @most_zoom

    if @zoom.scale > @most_zoom { @zoom = Zoom(scale: @most_zoom, x: @zoom.x, y: @zoom.y) }
  }

  task measure {
    await page.watch_rect("#frame", found => if found is some(box) {
      @frame = (box.width, box.height)
    })
  }

  <TouchFrame id="frame" class="frame" zoom={edit @zoom} most_zoom={@most_zoom}>
    <Zoomable label="Zoom and pan" zoom={edit @zoom} most={@most_zoom} fills>
      <Canvas sheet={session.sheet} pixel={@pixel}/>
    </Zoomable>
  </TouchFrame>
}

// `pixel` is how many millimeters of cliff one pixel covers.
view Canvas(sheet: Sheet, pixel: F64) {
  var pointer: Vector? = none
  live bolt_numbers = place_numbers(session.crag, sheet, pixel)
  live hovered = if @pointer is some(place) and not editing.is_dragging {
    target_at(place, false)
  } else {
    none
  }

  fn target_at(place: Vector, is_finger: Bool) -> Target? {
    reach = if is_finger { 22.0 } else { 13.0 }
    targets.target_at(session.crag, @bolt_numbers, editing.tool, place, pixel, reach)
  }

  fn press(event: PointerEvent) {
    place = paper.place_of(sheet, event)
    touch.press(event, place, target_at(place, event.touch))
  }

  fn follow(event: PointerEvent) {
    @pointer = if event.touch { none } else { paper.place_of(sheet, event) }
    editing.drag_to(event.id, paper.place_of(sheet, event), 3.0 * pixel)
  }

  <svg
    class="sketch"
    class.can-grab={@hovered is some(:piece(_))}
    class.can-add={@hovered is some(:new_bolt(_) | :new_corner(_))}
    class.dragging={editing.is_dragging}
    viewBox={paper.view_box(sheet)}
    role="group"
    aria-label="The cliff, from the side"
    on.pointerdown={press(event)}
    on.pointermove={follow(event)}
    on.pointerup={editing.finish_drag(event.id)}
    on.pointercancel={editing.cancel_drag()}
    on.pointerleave={@pointer = none}
  >
    <g transform={paper.fill(sheet)}><Valley/></g>
    <Ruler sheet={sheet} pixel={pixel}/>
    <Rock cliff={session.plan.cliff} sheet={sheet}/>
    <g transform={paper.fill(sheet)}><Ground/></g>
    <Anchor at={session.crag.face.point_at(session.plan.cliff.anchor())} pixel={pixel}/>
    <Belayer at={targets.position(session.crag, :belayer)}/>
    <Ascent sheet={sheet} bolt_numbers={@bolt_numbers} pixel={pixel}/>
    <Stems crag={session.crag} numbers={@bolt_numbers} pixel={pixel}/>
    <SharpSigns crag={session.crag} pixel={pixel}/>
    <BelayerHandle crag={session.crag} pixel={pixel}/>
    <Bolts crag={session.crag} numbers={@bolt_numbers} pixel={pixel}/>
    if editing.tool == :rock { <Corners crag={session.crag} pixel={pixel}/> }
    if @hovered is some(target) {
      <Ghost crag={session.crag} target={target} pixel={pixel}/>
    }
  </svg>
}

view Ascent(sheet: Sheet, bolt_numbers: [Vector], pixel: F64) {
  climb = session.climb else return
  pose = leader.pose else return

  <Leader
    face={session.crag.face}
    station={pose.station}
    harness={Vector.of(pose.rope.rigging.climber)}
  />
  <EdgeRings climb={climb} pose={pose} pixel={pixel}/>
  <LeadRope rope={pose.rope} drag={pose.drag}/>
  if suggesting.preview is some(preview) {
    <Preview rope={preview.rope} present={pose.rope}/>
  } else {
    <BendLabels
      crag={session.crag}
      pose={pose}
      sheet={sheet}
      bolt_numbers={bolt_numbers}
      pixel={pixel}
    />
  }
}
