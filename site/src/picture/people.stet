// The leader and the belayer.
import ./paper
import ../rules/belayer
import ../rules/cliff { Station }
import ../rules/face { Face }
import ../rules/vector { Vector, between }

// A hand or foot hold that's this far along the face from the leader. Past the anchor, it's on the
// headwall.
fn hold(face: Face, station: Station, offset: F64) -> Vector {
  wanted = face.distance_to(station) + offset
  found = face.station_after(wanted)
  face.point_at(found) + Vector { y: max(wanted - face.distance_to(found), 0.0) }
}

// An arm or a leg, with its elbow or knee pushed to one side.
fn limb(from: Vector, to: Vector, push: Vector) -> Text {
  paper.line([from, between(from, to, 0.5) + push, to])
}

pub view Leader(face: Face, station: Station, harness: Vector) {
  live up = (hold(face, station, 700.0) - hold(face, station, -500.0)).unit()
  live out = @up.turned_right()
  live shoulders = harness + @up * 520.0 + @out * 40.0

  <g class="person leader">
    <polyline class="leg far" points={limb(harness, hold(face, station, -380.0), @up * 190.0)}/>
    <polyline class="arm far" points={limb(@shoulders, hold(face, station, 640.0), @up * -130.0)}/>
    <polyline class="leg" points={limb(harness, hold(face, station, -760.0), @out * -70.0)}/>
    <polyline class="torso" points={paper.line([harness, @shoulders])}/>
    <circle
      class="helmet"
      r="14"
      transform={paper.move_to(@shoulders + @up * 230.0 + @out * 50.0)}
    />
    <polyline class="arm" points={limb(@shoulders, hold(face, station, 1050.0), @up * -60.0)}/>
  </g>
}

// They're drawn from where the rope leaves their hands.
pub view Belayer(at: Vector) {
  <g class="person belayer" transform={paper.move_to(at)}>
    <polyline class="leg far" points={paper.exact_line(belayer.far_leg.line)}/>
    <polyline class="leg" points={paper.exact_line(belayer.near_leg.line)}/>
    <polyline class="torso" points={paper.exact_line(belayer.torso.line)}/>
    <circle class="helmet" r="14" transform={paper.move_to(Vector.of(belayer.helmet.line[0]))}/>
    <polyline class="arm" points={paper.exact_line(belayer.arm.line)}/>
  </g>
}
