// The part of the sketch that the picture shows. It always has the same shape, and grows in steps,
// so that most drags leave it as it was.
import ./cliff { Cliff }
import ./geometry { Point }
import ./vector { Vector }

// `left` is in millimeters, and `size` is in tenths of the smallest sheet.
pub data Sheet { left: Int, size: Int }

const least_size = 10

pub fn Sheet.width(self) -> Int { 1_480 * @size }
pub fn Sheet.height(self) -> Int { 1_880 * @size }
pub fn Sheet.right(self) -> Int { @left + @width() }

// A larger sheet shows more ground, so that the zoom buttons don't hide its smaller belayer.
pub fn Sheet.top(self) -> Int { @height() - 1_000 - 220 * (@size - least_size) }

// How many times as large it is as the smallest.
pub fn Sheet.scale(self) -> F64 { F64(@size) / F64(least_size) }

// Whether all of a box is on the sheet, if it reaches this far each way from its center.
pub fn Sheet.holds(self, center: Vector, reach: Vector) -> Bool {
  F64(@left) + reach.x <= center.x <= F64(@right()) - reach.x
    and F64(@top() - @height()) + reach.y <= center.y <= F64(@top()) - reach.y
}

pub fn Sheet.around(cliff: Cliff, belayer: Point) -> Sheet {
  // All of the route is on it, with room round it.
  claim every corner in cliff.corners {
    result.left + 600 <= corner.at.x <= result.right() - 2_300
      and corner.at.y + 2_300 <= result.top()
  }

  claim belayer.x + (if result.size == 10 { 800 } else { 1_500 }) <= result.right()

  // A route that the 15.5 m sketch could hold is shown just as large as it was there.
  claim if belayer.x <= 14_000
      and every corner in cliff.corners { corner.at.x <= 12_500 and corner.at.y <= 15_500 } {
    result.width() == 14_800 and result.height() == 18_800
  }

  (inner, outer, highest) = cliff.bounds()
  too_wide = max(max(outer - inner - 11_900, belayer.x - inner - 13_400), 0)
  size = max(least_size + too_wide.ceil_div(600), highest.ceil_div(1_550))

  // It grows to both sides alike, and then slides if the route needs more room on one of them.
  centered = 740 * (least_size - size)
  with_room_outside = max(outer, belayer.x) + 230 * size - 1_480 * size
  Sheet { left: min(max(centered, with_room_outside), inner - 60 * size), size }
}
