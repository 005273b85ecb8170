// Chooses which bends get a label, and where it goes.
import ./numbers
import ../rules/cliff { stations_per_side }
import ../rules/crag { Crag }
import ../rules/friction { Bend }
import ../rules/sheet { Sheet }
import ../rules/vector { Vector, between }

// These are in pixels.
pub const width = 76.0
pub const height = 19.0

const least_degrees = 5.0

pub data Label { bend: Bend, center: Vector }

// A label is on the sheet, and is clear of the others, the bolts' numbers, the corners and some
// places along the rope from its first bend to its last. The stretches from the belayer and to the
// leader aren't looked at, so a label may cover those. The costliest bends choose first, and one
// that finds no room is left to the list of bends.
pub fn place_labels(
  crag: Crag,
  bends: [Bend],
  sheet: Sheet,
  bolt_numbers: [Vector],
  pixel: F64,
) -> List<Label> {
  landmarks = crag.face.corners + places_on_rope(bends)
  var labels = List<Label>()
  for bend in bends.sorted_by(bend => -bend.factor) {
    if bend.degrees < least_degrees { continue }
    center = places_for(crag, bend, pixel).first_where(place => {
      sheet.holds(place, Vector { x: width, y: height } * (pixel / 2.0))
        and not labels.any(other => overlap(place, other.center, pixel))
        and not landmarks.any(landmark => covers(place, landmark, 6.0, pixel))
        and not bolt_numbers.any(number => covers(place, number, numbers.radius, pixel))
    })

    labels.push(Label { bend, center: center else continue })
  }

  labels
}

fn places_on_rope(bends: [Bend]) -> List<Vector> {
  var places = bends.map(bend => Vector.of(bend.at))
  for i in 1..bends.size {
    for eighth in 1..8 {
      places.push(between(places[i - 1], places[i], F64(eighth) / 8.0))
    }
  }

  places
}

// Places out in the air, the nearest first.
fn places_for(crag: Crag, bend: Bend, pixel: F64) -> List<Vector> {
  outward = crag.face.outward_at(match bend.cause {
    :clip(position) => crag.plan.bolts[position].station
    :edge(corner) => corner * stations_per_side
  })

  // Leaning away from the cliff keeps a label from under a roof or over a ledge.
  away = (outward + Vector { x: 0.7 }).unit()
  var places = List<Vector>()
  for gap in [22.0, 44.0, 70.0] {
    for swing in [0.0, 0.7, -0.7, 1.6] {
      way = (away + away.turned_right() * swing).unit()
      offset = Vector { x: way.x * (width / 2.0 + gap), y: way.y * (height / 2.0 + gap) }
      places.push(Vector.of(bend.at) + offset * pixel)
    }
  }

  places
}

fn overlap(a: Vector, b: Vector, pixel: F64) -> Bool {
  (a.x - b.x).abs() < (width + 2.0) * pixel and (a.y - b.y).abs() < (height + 2.0) * pixel
}

fn covers(center: Vector, landmark: Vector, radius: F64, pixel: F64) -> Bool {
  gap = (center - landmark) / pixel
  gap.x.abs() < width / 2.0 + radius and gap.y.abs() < height / 2.0 + radius
}
