// Where a rope may have been between two steps of the leader. It supposes that no bit of rope or
// sling strays further than it moves from one step to the other, which only holds while the leader
// moves smoothly.
import ./geometry { Point, Segment, squared_distance }
import ./rope { Clip, Rope }
import ./sharp { contact_distance }

// A piece that moves, and how many millimeters each of its ends goes.
pub data Swath { piece: Segment, from_move: Int, to_move: Int }

// How near the piece has to come to a point for there to be a chance of contact between the steps.
pub fn Swath.reach_at(self, point: Point) -> Int {
  whole = max(squared_distance(@piece.from, @piece.to), 1)
  part = @piece.progress(point).clamp(0, whole)
  travel = @from_move * (whole - part) + @to_move * part
  if travel == 0 { contact_distance } else { contact_distance + 1 + travel / whole }
}

pub fn Swath.may_touch(self, point: Point) -> Bool {
  // There's no doubt about a point that's beyond an end which stays still, as a bolt's eye does.
  // Halving the step would never settle one, and would go on down to single stations.
  spec is_beyond_from = @piece.progress(point) <= 0
  spec is_beyond_to = @piece.progress(point) >= max(squared_distance(@piece.from, @piece.to), 1)
  claim if (is_beyond_from and @from_move == 0) or (is_beyond_to and @to_move == 0) {
    result == @piece.comes_within(35, point)
  }

  // A step is a quarter of a side at most, so nothing moves as far as this.
  @piece.comes_within(min(@reach_at(point), 15_000), point)
}

// A point that moves at all is taken to go at least `least` millimeters, and at most `most`.
data Limits { least: Int, most: Int }

// The two ropes have to be in the same slings.
pub fn swaths(a: Rope, b: Rope) -> List<Swath> {
  limits = limits_for(a, b)
  var found = List<Swath>()
  add_swaths(edit found, a.points, b.points, limits)
  add_swaths(edit found, b.points, a.points, limits)
  for i, clip in a.clips {
    add_swaths(edit found, clip.sling, b.clips[i].sling, limits)
    add_swaths(edit found, b.clips[i].sling, clip.sling, limits)
  }

  found
}

fn limits_for(a: Rope, b: Rope) -> Limits {
  // A turn round the rock may be on just one of the ropes, far from any point of the other. But it
  // hasn't gone further than the leader or a carabiner did.
  var most = gap(a.rigging.climber, b.rigging.climber)
  for i, clip in a.clips {
    most = max(most, gap(a.points[clip.point], b.points[b.clips[i].point]))
  }

  // A carabiner can ride up with the leader, and then slide back once something else holds it.
  may_turn_back = any i, clip in a.clips { hold_on(clip, a) != hold_on(b.clips[i], b) }
  Limits { least: if may_turn_back { most } else { 0 }, most }
}

// What keeps a carabiner where it is.
type Hold = sling | leader | rope

fn hold_on(clip: Clip, rope: Rope) -> Hold {
  if clip.is_taut { return :sling }
  if rope.points[clip.point] == rope.rigging.climber { :leader } else { :rope }
}

fn add_swaths(edit found: List<Swath>, line: [Point], other: [Point], limits: Limits) {
  var from_move = 0
  for i, point in line {
    to_move = if other.get(i) == point { 0 } else { move_of(point, other, limits) }
    if i > 0 and from_move + to_move > 0 {
      found.push(Swath { piece: Segment { from: line[i - 1], to: point }, from_move, to_move })
    }

    from_move = to_move
  }
}

fn move_of(point: Point, other: [Point], limits: Limits) -> Int {
  nearest = other.min_by(it => squared_distance(it, point)) else panic("a line has no points")
  if nearest == point { 0 } else { gap(point, nearest).clamp(limits.least, limits.most) }
}

// It's rounded down, which the extra millimeter in `reach_at` makes up for.
fn gap(a: Point, b: Point) -> Int { Segment { from: a, to: b }.length() }
