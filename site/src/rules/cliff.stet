// The cliff's side profile. The rock is on the left, and its face runs from the foot to the anchor.
import json { Json }
import ./geometry { Point, Segment, are_apart, segments, squared_distance }

pub const max_corners = 60

// The corners stay inside this box, in millimeters.
pub const min_x = 600
pub const max_x = 20_600
pub const max_y = 40_000
const lowest_anchor = 3_000

// The rock goes on straight up for this far above the anchor, and is then flat.
pub const headwall = 1_200

// Gaps and fins can't be thinner than this, so there's always room for a rope.
const min_thickness = 150

// A corner of the profile is an edge of the rock, seen end on.
pub data Corner is Json { at: Point, is_sharp: Bool = false }

pub type Cliff { pub readonly corners: List<Corner> }
  claim 2 <= @corners.size <= max_corners
  claim is_sound(@corners)

pub Cliff is Json

// This is none if the corners don't make a sound cliff.
pub fn Cliff.of(take corners: List<Corner>) -> Cliff? {
  claim if result is some(cliff) { cliff.corners == old corners }

  if not (2 <= corners.size <= max_corners and is_sound(corners)) { return none }
  Cliff { corners }
}

// The whole boundary between rock and air: the ground, the face and the top. Someone who follows it
// has the air on their right.
pub fn Cliff.outline(self) -> List<Point> {
  spec anchor = @corners[@corners.size - 1].at
  claim result.size == @corners.size + 3
  claim result[0].x == 25_000 and result[0].y == 0
  claim every i, corner in @corners { result[i + 1] == corner.at }
  claim result[@corners.size + 1].x == anchor.x and result[@corners.size + 2].x == -5_000
  claim every point in result[@corners.size + 1..] { point.y == anchor.y + 1_200 }

  outline_of(@corners)
}

fn outline_of(corners: [Corner]) -> List<Point> {
  anchor = corners[corners.size - 1].at
  top = min(anchor.y, max_y) + headwall
  var outline: List<Point> = [Point { x: 25_000, y: 0 }]
  for corner in corners { outline.push(corner.at) }
  outline.extend([Point { x: anchor.x, y: top }, Point { x: -5_000, y: top }])
  outline
}

fn is_sound(corners: [Corner]) -> Bool {
  [foot, .., anchor] = corners else return false
  foot.at.y == 0
    and anchor.at.y >= lowest_anchor
    and corners.all(corner => min_x <= corner.at.x <= max_x and 0 <= corner.at.y <= max_y)
    and has_room_everywhere(segments(outline_of(corners)))
}

fn has_room_everywhere(sides: [Segment]) -> Bool {
  for i, side in sides {
    for j, other in sides {
      is_neighbor = j == i or j == i + 1
      if not is_neighbor and other.comes_within(min_thickness, side.to) { return false }
      if j == i + 1 and is_needle(side, other.to) { return false }
      if j > i + 1 and not are_apart(side, other) { return false }
    }
  }

  true
}

pub type Flaw = crossing | too_thin | needle | low_anchor | no_headwall

// The first corner at which the rock so far is unsound, and why. The corners have to be in the box.
pub fn first_flaw(corners: [Corner]) -> (Size, Flaw)? {
  anchor = corners.size - 1
  if corners[anchor].at.y < lowest_anchor { return (anchor, :low_anchor) }

  // Side `i` ends at corner `i`, and the two after the anchor are the headwall and the top.
  sides = segments(outline_of(corners))
  for i in 1..sides.size {
    if has_room_everywhere(sides[..=i]) { continue }
    if i > anchor { return (anchor, :no_headwall) }
    if is_needle(sides[i - 1], sides[i].to) { return (i, :needle) }
    is_crossing = sides[..i - 1].any(side => not are_apart(side, sides[i]))
    return (i, if is_crossing { :crossing } else { :too_thin })
  }

  none
}

// Whether the outline turns back on itself at less than about 18°, on its way to `next`.
fn is_needle(side: Segment, next: Point) -> Bool {
  back = Segment { from: side.to, to: side.from }
  3 * back.side(next).abs() < back.progress(next)
}

// The innermost corner's x, the outermost one's, and the highest one's y.
pub fn Cliff.bounds(self) -> (Int, Int, Int) {
  claim every corner in @corners {
    result.0 <= corner.at.x <= result.1 and corner.at.y <= result.2
  }

  claim any corner in @corners { corner.at.x == result.0 }
  claim any corner in @corners { corner.at.x == result.1 }
  claim any corner in @corners { corner.at.y == result.2 }

  (xs, ys) = (@corners.map(corner => Int(corner.at.x)), @corners.map(corner => Int(corner.at.y)))
  (some(inner), some(outer), some(highest)) =
    (xs.min(), xs.max(), ys.max()) else panic("a cliff has no corners")
  (inner, outer, highest)
}

// The corner is kept inside the box, and the foot is kept on the ground.
pub fn Cliff.with_corner_at(self, index: Size, to: Point) -> Cliff? {
  claim if result is some(cliff) { cliff.corners.size == @corners.size }

  if index >= @corners.size { return none }
  var corners = copy @corners
  lowest = if index == corners.size - 1 { lowest_anchor } else { 0 }
  y = if index == 0 { 0 } else { to.y.clamp(lowest, max_y) }
  corners[index].at = Point { x: to.x.clamp(min_x, max_x), y }
  Cliff.of(corners)
}

pub fn Cliff.with_sharpness(self, index: Size, is_sharp: Bool) -> Cliff? {
  claim if result is some(cliff) { cliff.corners.size == @corners.size }

  if index >= @corners.size { return none }
  var corners = copy @corners
  corners[index].is_sharp = is_sharp
  Cliff.of(corners)
}

// Adds a corner halfway between this one and the next.
pub fn Cliff.with_corner_after(self, index: Size) -> Cliff? {
  if index + 1 >= @corners.size { return none }
  (low, high) = (@corners[index].at, @corners[index + 1].at)
  var corners = copy @corners
  corners.insert(index + 1, Corner {
    at: Point { x: (low.x + high.x) / 2, y: (low.y + high.y) / 2 },
  })

  Cliff.of(corners)
}

// The foot and the anchor can't be removed.
pub fn Cliff.can_lose(self, index: Size) -> Bool { 0 < index < @corners.size - 1 }

pub fn Cliff.without_corner(self, index: Size) -> Cliff? {
  if not @can_lose(index) { return none }
  var corners = copy @corners
  _ = corners.remove(index)
  Cliff.of(corners)
}

// A place on the face. Corner `i` is at `i * stations_per_side`, so what's fixed to the rock stays
// with it when a corner moves.
pub type Station = Int where 0 <= it <= max_corners * stations_per_side

pub const stations_per_side = 1_000

pub fn Cliff.anchor(self) -> Station { (@corners.size - 1) * stations_per_side }

// The distance from this corner to the next, rounded down to a millimeter.
pub fn Cliff.side_length(self, index: Size) -> Int {
  Segment { from: @corners[index].at, to: @corners[index + 1].at }.length()
}

pub fn Cliff.squared_side_length(self, index: Size) -> Int {
  squared_distance(@corners[index].at, @corners[index + 1].at)
}
