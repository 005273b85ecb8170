// The rope and its slings.
import colors { Color }
import ./paper
import ../rules/friction { Drag }
import ../rules/rope { Clip, Rope }
import ../rules/vector { Vector }

// The rope is green up to the first pull, and red from the second. Both are in grams.
const easy_pull = 1_000.0
const hard_pull = 8_000.0

fn strain(grams: F64) -> F64 {
  ((grams - easy_pull) / (hard_pull - easy_pull)).clamp(0.0, 1.0)
}

// There's a color for each hue from red to green. legend.css shows the same range.
const green_hue = 155

const colors_by_hue = List.filled_by(green_hue + 1, hue => {
  colors.parse("hsl({hue} 85% 40%)") else panic("that's no color")
})

// The color of a pull, on the rope and beside the figures.
pub fn drag_color(grams: F64) -> Color {
  colors_by_hue[(F64(green_hue) * (1.0 - strain(grams)).powi(2)).to_int_clamped()]
}

pub view LeadRope(rope: Rope, drag: Drag) {
  for i, clip in rope.clips key i {
    <polyline
      class="sling {rope.rigging.hangers[i].sling.name}"
      class.slack={not clip.is_taut}
      points={paper.exact_line(clip.sling)}
    />
  }
  <polyline class="rope" points={paper.exact_line(rope.points)}/>
  for i, stretch in drag.stretches key i {
    <polyline
      class="stretch"
      points={paper.exact_line([stretch.from, stretch.to])}
      stroke="{drag_color(stretch.grams)}"
      stroke-width={(2.8 + 1.6 * strain(stretch.grams)).round_to(1)}
    />
  }
  for i, clip in rope.clips key i {
    <circle class="carabiner" r="7" transform={paper.move_to(Vector.of(rope.points[clip.point]))}/>
  }
}

// How the rope would lie if some suggestions were followed. It shows the slings that would change.
pub view Preview(rope: Rope, present: Rope) {
  <g class="preview">
    <polyline class="proposed" points={paper.exact_line(rope.points)}/>
    for i, clip in rope.clips key i {
      sling = rope.rigging.hangers[i].sling
      if present.rigging.hangers.get(i)?.sling == sling { continue }
      <polyline class="new-sling {sling.name}" points={paper.exact_line(clip.sling)}/>
      <circle
        class="carabiner"
        r="7"
        transform={paper.move_to(Vector.of(rope.points[clip.point]))}
      />
    }
  </g>
}
