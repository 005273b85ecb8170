import ./paper
import ../examples { Example }
import ../rules/fixtures { all_sharp, long_plan, plan_of }
import ../rules/kit { Sling }
import ../rules/plan { Plan }

// This is the size of the picture on a small phone.
fn expect_readable(plan: Plan) {
  crag = Crag(plan)
  sheet = Sheet.around(plan.cliff, crag.belayer)
  pixel = paper.pixel_in(sheet, 320.0, 406.0)
  numbers = place_numbers(crag, sheet, pixel)
  for i, number in numbers {
    expect F64(sheet.left) + 10.5 * pixel <= number.x <= F64(sheet.right()) - 10.5 * pixel
    expect number.y <= F64(sheet.top()) - 10.5 * pixel
    for other in numbers[..i] { expect distance(number, other) >= 21.0 * pixel }
    for sign in place_signs(crag, pixel) { expect distance(number, sign) >= 22.0 * pixel }
  }
}

test "on a phone, no number covers another or a warning sign, or is cut off" (seed: u16) {
  expect_readable(long_plan(seed))
  expect_readable(all_sharp(long_plan(seed)))
}

test "the numbers of 24 bolts in one place, at the innermost corner, can all be read" {
  bolts = List.filled_by(24, i => (0, Sling.all[i % 2]))
  expect_readable(plan_of([(600, 0), (12_500, 15_500)], bolts))
  expect_readable(all_sharp(plan_of([(600, 0), (12_500, 15_500)], bolts)))
}

// The positions of the bolts whose numbers aren't 21 pixels straight into the rock.
fn moved_aside(plan: Plan) -> List<Int> {
  crag = Crag(plan)
  var moved = List<Int>()
  for i, number in place_numbers(crag, Sheet.around(plan.cliff, crag.belayer), 25.0) {
    station = plan.bolts[i].station
    usual = crag.face.point_at(station) - crag.face.outward_at(station) * 525.0
    if distance(number, usual) >= 1.0 { moved.push(i) }
  }

  moved
}

// Bolt 6's number would hide a tip of the sign at corner 14.
test "a number that has room is 21 pixels straight into the rock" {
  var plan = Example.tufa_roof.plan()
  expect moved_aside(plan) == [5]
  plan.set_sharp(14, false)
  expect moved_aside(plan) == []
}
