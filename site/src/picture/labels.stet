// Chooses which bends get a label, and where it goes.
import ../rules/cliff { stations_per_side }
import ../rules/crag { Crag }
import ../rules/friction { Bend }
import ../rules/vector { Vector }

// These are in pixels.
pub const width = 72.0
pub const height = 19.0

const least_degrees = 5.0

pub data Label { bend: Bend, center: Vector }

// The costliest bends choose first. One that finds no room is left to the list beside the picture.
pub fn place_labels(crag: Crag, bends: [Bend], pixel: F64) -> List<Label> {
  var labels = List<Label>()
  for bend in bends.sorted_by(bend => -bend.factor) {
    if bend.degrees < least_degrees { continue }
    free = places_for(crag, bend, pixel)
      .filter(place => not labels.any(other => overlap(place, other.center, pixel)))
    labels.push(Label { bend, center: free.first() else continue })
  }

  labels
}

// Places out in the air, the nearest first.
fn places_for(crag: Crag, bend: Bend, pixel: F64) -> List<Vector> {
  outward = crag.face.outward_at(match bend.cause {
    :clip(position) => crag.plan.bolts[position].station
    :edge(corner) => corner * stations_per_side
  })

  // Leaning away from the cliff keeps a label from under a roof or over a ledge.
  away = (outward + Vector { x: 0.7 }).unit()
  var places = List<Vector>()
  for gap in [22.0, 44.0] {
    for swing in [0.0, 0.7, -0.7] {
      way = (away + away.turned_right() * swing).unit()
      offset = Vector { x: way.x * (width / 2.0 + gap), y: way.y * (height / 2.0 + gap) }
      places.push(Vector.of(bend.at) + offset * pixel)
    }
  }

  places
}

fn overlap(a: Vector, b: Vector, pixel: F64) -> Bool {
  (a.x - b.x).abs() < (width + 2.0) * pixel and (a.y - b.y).abs() < (height + 2.0) * pixel
}
