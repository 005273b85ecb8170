// What's marked on the picture: the bends, and the edges that rub or are sharp.
import ./labels { place_labels }
import ./paper
import ./signs { place_signs }
import ../rules/climb { Climb, Pose }
import ../rules/crag { Crag }
import ../rules/sheet { Sheet }
import ../rules/vector { Vector }
import ../words

pub view BendLabels(crag: Crag, pose: Pose, sheet: Sheet, bolt_numbers: [Vector], pixel: F64) {
  live placed = place_labels(crag, pose.drag.bends, sheet, bolt_numbers, pixel)

  // The lines come first, so that none is drawn over a label.
  for i, label in @placed key i {
    <polyline
      class="label-line"
      points={paper.line([Vector.of(label.bend.at), label.center])}
      stroke-width={pixel / 10.0}
    />
  }
  for i, label in @placed key i {
    <g class="bend-label {pose.surface(label.bend).name}">
      <g transform={paper.pin_to(label.center, pixel)}>
        <rect
          x={-labels.width / 2.0}
          y={-labels.height / 2.0}
          width={labels.width}
          height={labels.height}
          rx="9.5"
        />
        <text y="4">
          "{words.degrees(label.bend.degrees)} " <tspan>{words.increase(label.bend.factor)}</tspan>
        </text>
      </g>
    </g>
  }
}

// A ring goes round each edge that the rope bends over now, and round each sharp one that it
// touches at any time in the climb.
pub view EdgeRings(climb: Climb, pose: Pose, pixel: F64) {
  for i, corner in climb.plan.cliff.corners key i {
    index = Size(i)
    place = paper.pin_to(Vector.of(corner.at), pixel)
    if climb.sharp_edges.has(index) {
      <circle
        class="ring sharp"
        class.touching={pose.sharp_edges.has(index)}
        r="13"
        transform={place}
      />
    } else if pose.drag.bends.any(bend => bend.cause == :edge(index)) {
      <circle class="ring rubbing" r="10" transform={place}/>
    }
  }
}

pub view SharpSigns(crag: Crag, pixel: F64) {
  for i, place in place_signs(crag, pixel) key i {
    <g class="sharp-sign" transform={paper.pin_to(place, pixel)}>
      <polygon points="0,-8 8,6 -8,6"/>
      <text y="5">"!"</text>
    </g>
  }
}
