// Finds contact with sharp edges. It goes by distance alone, and takes nothing on trust from the
// code that laid the rope, so a rope that only brushes an edge is reported too.
import ./cliff { max_corners }
import ./geometry { Point, Segment }
import ./rope { Rope }

// The middle of a rope that lies on an edge is 20 mm from it.
pub const contact_distance = 35

// Whether the rope, or one of its slings, is in contact with this corner and it's marked sharp.
pub fn is_on_sharp_edge(rope: Rope, index: Size) -> Bool {
  claim result
    == (rope.rigging.cliff.corners.get(index) is some(corner)
      and corner.is_sharp
      and (passes_by(rope.points, corner.at)
        or any clip in rope.clips { passes_by(clip.sling, corner.at) }))

  corner = rope.rigging.cliff.corners.get(index) else return false
  corner.is_sharp
    and (touches(rope.points, corner.at) or rope.clips.any(clip => touches(clip.sling, corner.at)))
}

spec fn passes_by(line: [Point], point: Point) -> Bool {
  any i in 1..line.size {
    Segment { from: line[i - 1], to: line[i] }.comes_within(35, point)
  }
}

fn touches(line: [Point], point: Point) -> Bool {
  for i in 1..line.size {
    piece = Segment { from: line[i - 1], to: line[i] }
    if piece.comes_within(contact_distance, point) { return true }
  }

  false
}

// The sharp corners that the rope is in contact with, from the ground up.
pub fn sharp_edges(rope: Rope) -> List<Size> {
  claim every index in 0..max_corners { result.has(index) == is_on_sharp_edge(rope, index) }

  var edges = List<Size>()
  for index in 0..rope.rigging.cliff.corners.size {
    if is_on_sharp_edge(rope, index) { edges.push(index) }
  }

  edges
}
