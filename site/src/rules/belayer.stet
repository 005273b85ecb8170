// The belayer's figure. The picture draws these parts, and they're kept clear of the rock.
import ./geometry { Point, Segment, are_apart, segments }
import ./vector { Vector, between }

// A line with round ends, in millimeters from where the rope leaves the hands.
pub data Part { line: List<Point>, radius: Int }

pub const far_leg = part([(260, -160), (360, -620), (460, -1060)], 65)
pub const near_leg = part([(260, -160), (80, -580), (60, -1060)], 65)
pub const torso = part([(260, -160), (340, 340)], 115)
pub const helmet = part([(360, 580), (360, 580)], 155)
pub const arm = part([(330, 320), (220, 40), (0, 0)], 45)

const parts: List<Part> = [far_leg, near_leg, torso, helmet, arm]

// A press picks the belayer up in this box, which is also measured from the hands. It runs from the
// ground to just over the helmet, with some room on either side of the parts.
const box_low = Vector { x: -200.0, y: -1100.0 }
const box_high = Vector { x: 650.0, y: 800.0 }
pub const middle = between(box_low, box_high, 0.5)

pub fn is_in_box(from_hands: Vector) -> Bool {
  box_low.x < from_hands.x < box_high.x and box_low.y < from_hands.y < box_high.y
}

expect parts.all(part => part.line.all(point => is_in_box(Vector.of(point))))

// The rock's outline is drawn this far into the air.
const margin = 20

fn part(line: [(Int, Int)], radius: Int) -> Part {
  Part { line: line.map(((x, y)) => Point { x, y }), radius }
}

pub fn is_figure_clear(hands: Point, rock: [Segment]) -> Bool {
  parts.all(part => {
    line = part.line.map(point => Point { x: hands.x + point.x, y: hands.y + point.y })
    segments(line).all(piece => rock.all(side => have_gap(piece, side, part.radius + margin)))
  })
}

// Two segments that don't cross are closest at one of their ends.
fn have_gap(a: Segment, b: Segment, gap: Int) -> Bool {
  are_apart(a, b)
    and not [b.from, b.to].any(end => a.comes_within(gap, end))
    and not [a.from, a.to].any(end => b.comes_within(gap, end))
}
