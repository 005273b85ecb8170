// The part of the sketch that the picture shows. It always has the same shape, and grows in steps,
// so that most drags leave it as it was.
import ./cliff { Cliff }
import ./geometry { Point }
import ./vector { Vector }

// `left` is in millimeters, and `size` is in tenths of the smallest sheet.
pub data Sheet { left: Int, size: Int }

const least_size = 10

// These are in millimeters for each tenth, so the smallest sheet is 14.8 m by 18.8 m.
const width_per_size = 1_480
const height_per_size = 1_880

// This much of the width is kept behind the innermost corner, and beyond the outermost, so that
// either can be dragged further.
const inner_room_per_size = 60
const outer_room_per_size = 230

// The route may have this much of the height. The rest is for the ground and the top of the cliff.
const route_height_per_size = 1_550

// How far the rock and the belayer can be from the innermost corner on the smallest sheet. The
// belayer only has to have room for their figure there.
const belayer_room = 800
const deepest_rock = (width_per_size - inner_room_per_size - outer_room_per_size) * least_size
const furthest_belayer = (width_per_size - inner_room_per_size) * least_size - belayer_room

// A wider route gets another tenth for each of these. That's under half of the width that a tenth
// adds, so a sheet that has had to grow leaves room to drag the route wider still.
const excess_per_size = 600

// How much ground shows on the smallest sheet, and how much more for each further tenth.
const least_ground = 1_000
const ground_per_size = 220

pub fn Sheet.width(self) -> Int { width_per_size * @size }
pub fn Sheet.height(self) -> Int { height_per_size * @size }
pub fn Sheet.right(self) -> Int { @left + @width() }

// A larger sheet shows more ground, so that the zoom buttons don't hide its smaller belayer.
pub fn Sheet.top(self) -> Int {
  @height() - least_ground - ground_per_size * (@size - least_size)
}

// How many times as large it is as the smallest.
pub fn Sheet.scale(self) -> F64 { F64(@size) / F64(least_size) }

// Whether all of a box is on the sheet, if it reaches this far each way from its center.
pub fn Sheet.holds(self, center: Vector, reach: Vector) -> Bool {
  F64(@left) + reach.x <= center.x <= F64(@right()) - reach.x
    and F64(@top() - @height()) + reach.y <= center.y <= F64(@top()) - reach.y
}

pub fn Sheet.around(cliff: Cliff, belayer: Point) -> Sheet {
  // All of the route is on it, with room round it.
  claim every corner in cliff.corners {
    result.left + 600 <= corner.at.x <= result.right() - 2_300
      and corner.at.y + 2_300 <= result.top()
  }

  claim belayer.x + (if result.size == 10 { 800 } else { 1_500 }) <= result.right()

  // Short routes all get the smallest sheet, so they're drawn to one scale.
  claim if belayer.x <= 14_000
      and every corner in cliff.corners { corner.at.x <= 12_500 and corner.at.y <= 15_500 } {
    result.width() == 14_800 and result.height() == 18_800
  }

  (inner, outer, highest) = cliff.bounds()
  excess = max(max(outer - inner - deepest_rock, belayer.x - inner - furthest_belayer), 0)
  size = max(least_size + excess.ceil_div(excess_per_size), highest.ceil_div(route_height_per_size))

  // It grows to both sides alike, and then slides if the route needs more room on one of them.
  centered = width_per_size / 2 * (least_size - size)
  with_outer_room = max(outer, belayer.x) + (outer_room_per_size - width_per_size) * size
  with_inner_room = inner - inner_room_per_size * size
  Sheet { left: min(max(centered, with_outer_room), with_inner_room), size }
}
