// Where the warning signs of the sharp edges go.
import ../rules/crag { Crag }
import ../rules/vector { Vector }

// In pixels, from a sign's center to its furthest tip.
pub const radius = 11.5

// Each corner that's marked sharp has a sign, just inside the rock.
pub fn place_signs(crag: Crag, pixel: F64) -> List<Vector> {
  var places = List<Vector>()
  for index, corner in crag.plan.cliff.corners {
    if corner.is_sharp {
      places.push(Vector.of(corner.at) - crag.face.outward[index] * (22.0 * pixel))
    }
  }

  places
}
