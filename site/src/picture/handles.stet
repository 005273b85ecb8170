// The parts of the picture that can be dragged.
import ./paper
import ../editing
import ../rules/crag { Crag }
import ../rules/vector { Vector }
import ../targets { Piece, Target }
import ../words

// The lines from the bolts to their numbers. They're apart so that they can go under the signs.
pub view Stems(crag: Crag, numbers: [Vector], pixel: F64) {
  <g class="stems" class.idle={editing.tool != :bolts}>
    for position, bolt in crag.plan.bolts {
      <polyline
        class="stem"
        points={paper.line([crag.face.point_at(bolt.station), numbers[position]])}
        stroke-width={pixel / 5.0}
      />
    }
  </g>
}

pub view Bolts(crag: Crag, numbers: [Vector], pixel: F64) {
  <g class="bolt-marks" class.idle={editing.tool != :bolts}>
    for bolt in crag.plan.bolts {
      <circle
        class="eye"
        r="3.2"
        transform={paper.pin_to(crag.face.point_at(bolt.station), pixel)}
      />
    }
    for position, bolt in crag.plan.bolts {
      <Handle
        piece={:bolt(bolt.id)}
        label="Bolt {position + 1}, {words.meters(crag.face.point_at(bolt.station).y)} up"
        at={numbers[position]}
        pixel={pixel}
      >
        <circle class="disc" r="10.5"/>
        <text y="4.2">{position + 1}</text>
      </Handle>
    }
  </g>
}

pub view Corners(crag: Crag, pixel: F64) {
  for side in targets.roomy_sides(crag, pixel) {
    <g class="midpoint" transform={paper.pin_to(targets.middle_of(crag, side), pixel)}>
      <circle r="5"/>
      <path d="M-3,0H3M0,-3V3"/>
    </g>
  }
  for index, corner in crag.plan.cliff.corners key index {
    <Handle
      piece={:corner(index)}
      label="Corner {index + 1}, {words.corner_height(crag.plan.cliff, index)} up"
      at={Vector.of(corner.at)}
      pixel={pixel}
    >
      <rect
        class="corner"
        class.sharp={corner.is_sharp}
        x="-6"
        y="-6"
        width="12"
        height="12"
        rx="3"
      />
    </Handle>
  }
}

// The belayer is their own handle, so this only shows once they're selected.
pub view BelayerHandle(crag: Crag, pixel: F64) {
  live hands = targets.position(crag, :belayer)
  live from_foot = @hands.x - F64(crag.plan.cliff.corners[0].at.x)

  <Handle
    piece={:belayer}
    label="Belayer, {words.meters(@from_foot)} from the foot"
    at={@hands + Vector { x: 300.0 }}
    pixel={pixel}
  />
}

view Handle(piece: Piece, label: Str, at: Vector, pixel: F64, children: view()) {
  fn move_by_key(event: KeyEvent) {
    direction = match event.key {
      "ArrowUp" => Vector { y: 1.0 }
      "ArrowDown" => Vector { y: -1.0 }
      "ArrowLeft" => Vector { x: -1.0 }
      "ArrowRight" => Vector { x: 1.0 }
      else => return
    }

    event.prevent_default()
    event.stop_propagation()
    editing.nudge(piece, direction * if event.shift { 500.0 } else { 100.0 })
  }

  <g
    id={targets.handle_id(piece)}
    class="handle"
    class.selected={editing.selected == piece}
    role="button"
    tabindex={if targets.is_for(piece, editing.tool) { 0 } else { none }}
    aria-label={label}
    transform={paper.pin_to(at, pixel)}
    on.focus={editing.select(piece)}
    on.keydown={move_by_key(event)}
  >
    <circle class="halo" r="16"/>
    children()
  </g>
}

// Shows what a press would add.
pub view Ghost(crag: Crag, target: Target, pixel: F64) {
  place = match target {
    :new_bolt(station) => crag.face.point_at(station)
    :new_corner(side) => targets.middle_of(crag, side)
    :piece(_) => return
  }

  <g class="ghost-handle" transform={paper.pin_to(place, pixel)}>
    <circle r="9"/>
    <path d="M-5,0H5M0,-5V5"/>
  </g>
}

// The lowering rings at the top of the route. They're enlarged where they'd be too small to see.
pub view Anchor(at: Vector, pixel: F64) {
  <g class="anchor" transform={paper.pin_to(at, max(pixel / 4.0, 10.0))}>
    <path d="M-34,-34 L-18,0 L-6,-34"/>
    <circle cx="-18" cy="8" r="8"/>
  </g>
}
