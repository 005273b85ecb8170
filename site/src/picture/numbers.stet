// Chooses where each bolt's number goes, which is also the handle that it's dragged by.
import ./signs { place_signs }
import ../rules/crag { Crag }
import ../rules/sheet { Sheet }
import ../rules/vector { Vector, distance }

// In pixels, with the disc's rim.
pub const radius = 11.0

// Places to try, in pixels, with x leading from the bolt into the rock. The first hides no sling.
const offsets = offsets_by_preference()

fn offsets_by_preference() -> List<Vector> {
  var places = List<(F64, F64)>()
  for ring in 0..8 {
    for turn in -12..=12 { places.push((21.0 + 23.0 * F64(ring), 0.25 * F64(turn))) }
  }

  places
    .sorted_by(((depth, angle)) => depth + 70.0 * angle.abs())
    .map(((depth, angle)) => Vector { x: angle.cos(), y: angle.sin() } * depth)
}

// A number is on the sheet, and covers no other, no bolt and no warning sign. `pixel` is how many
// millimeters one pixel covers.
pub fn place_numbers(crag: Crag, sheet: Sheet, pixel: F64) -> List<Vector> {
  eyes = crag.plan.bolts.map(bolt => crag.face.point_at(bolt.station))
  warnings = place_signs(crag, pixel)
  var numbers = List<Vector>()
  for i, bolt in crag.plan.bolts {
    inward = crag.face.outward_at(bolt.station) * -pixel
    free = offsets.first_where(offset => {
      place = eyes[i] + turned(offset, inward)
      sheet.holds(place, Vector { x: radius, y: radius } * pixel)
        and numbers.all(other => distance(other, place) >= 2.0 * radius * pixel)
        and eyes.all(eye => distance(eye, place) >= (radius + 3.0) * pixel)
        and warnings.all(sign => distance(sign, place) >= (radius + signs.radius) * pixel)
    })

    numbers.push(eyes[i] + turned(free else offsets[0], inward))
  }

  numbers
}

fn turned(offset: Vector, inward: Vector) -> Vector {
  inward * offset.x + inward.turned_right() * offset.y
}
