// A rope that keeps the rules. Any code may propose how a rope lies, but only what passes the check
// here becomes a Rope, and nothing else is measured or drawn.
import ./cliff { Cliff }
import ./geometry { Point, Segment, are_apart, segments }
import ./kit { Sling }

// A bolt that has been clipped.
pub data Hanger { eye: Point, sling: Sling }

// What the rope has to join, and the rock that it has to miss.
pub data Rigging { cliff: Cliff, belayer: Point, hangers: List<Hanger>, climber: Point }

// The carabiner at the end of a sling. `point` says which of the rope's points it's at, and `sling`
// is the way there from the bolt. The rope runs straight through one that isn't taut.
pub data Clip { point: Size, sling: List<Point>, is_taut: Bool }

pub type Rope {
  pub readonly rigging: Rigging,
  pub readonly points: List<Point>,
  pub readonly clips: List<Clip>,
}
  // It runs from the belayer to the climber, through a clip for each bolt, in order.
  claim @points.first() == @rigging.belayer and @points.last() == @rigging.climber
  claim @clips.size == @rigging.hangers.size
  claim every i, clip in @clips {
    clip.point < @points.size and joins(clip.sling, @rigging.hangers[i], @points[clip.point])
  }
  claim every i in 1..@clips.size { @clips[i - 1].point < @clips[i].point }
  // It starts in the air, and neither it nor any sling ever meets the rock's outline.
  claim is_in_air(@rigging.belayer, @rigging.cliff)
  claim misses(@points, @rigging.cliff)
  claim every clip in @clips { misses(clip.sling, @rigging.cliff) }

pub fn Rope.checked(
  take rigging: Rigging,
  take points: List<Point>,
  take clips: List<Clip>,
) -> Rope? {
  claim if result is some(rope) { rope.rigging == old rigging }

  rock = segments(rigging.cliff.outline())
  is_sound = points.first() == rigging.belayer
    and points.last() == rigging.climber
    and clips.size == rigging.hangers.size
    and every i, clip in clips { holds(rigging.hangers[i], clip, points) }
    and every i in 1..clips.size { clips[i - 1].point < clips[i].point }
    and is_in_air(rigging.belayer, rigging.cliff)
    and is_clear(points, rock)
    and clips.all(clip => is_clear(clip.sling, rock))

  if is_sound { Rope { rigging, points, clips } } else { none }
}

// Whether the sling goes from the bolt to the rope without being stretched.
fn holds(hanger: Hanger, clip: Clip, points: [Point]) -> Bool {
  clip.point < points.size
    and clip.sling.first() == hanger.eye
    and clip.sling.last() == points[clip.point]
    and segments(clip.sling).sum(piece => piece.length()) <= hanger.sling.reach()
}

spec fn joins(sling: [Point], hanger: Hanger, carabiner: Point) -> Bool {
  sling.size > 0
    and sling[0] == hanger.eye
    and sling[sling.size - 1] == carabiner
    and segments(sling).sum(piece => piece.length()) <= 10 * hanger.sling.centimeters
}

spec fn misses(line: [Point], cliff: Cliff) -> Bool {
  every i in 1..line.size {
    every side in segments(cliff.outline()) {
      are_apart(Segment { from: line[i - 1], to: line[i] }, side)
    }
  }
}

fn is_clear(line: [Point], rock: [Segment]) -> Bool {
  every i in 1..line.size {
    piece = Segment { from: line[i - 1], to: line[i] }
    rock.all(side => are_apart(piece, side))
  }
}

// Going out from a point in the air, away from the cliff, crosses the outline an even number of
// times.
fn is_in_air(point: Point, cliff: Cliff) -> Bool {
  crossings = segments(cliff.outline()).count(side => {
    is_rising = side.from.y <= point.y < side.to.y
    is_falling = side.to.y <= point.y < side.from.y
    (is_rising and side.side(point) > 0) or (is_falling and side.side(point) < 0)
  })

  point.y > 0 and crossings % 2 == 0
}
