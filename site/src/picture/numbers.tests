import ./paper
import ../examples { Example }
import ../rules/fixtures { long_plan, plan_of }
import ../rules/kit { Sling }
import ../rules/plan { Plan }

// This is the size of the picture on a small phone.
fn expect_readable(plan: Plan) {
  crag = Crag(plan)
  sheet = Sheet.around(plan.cliff, crag.belayer)
  pixel = paper.pixel_in(sheet, 320.0, 406.0)
  numbers = place_numbers(crag, sheet, pixel)
  for i, number in numbers {
    expect F64(sheet.left) + 10.5 * pixel <= number.x <= F64(sheet.right()) - 10.5 * pixel
    expect number.y <= F64(sheet.top()) - 10.5 * pixel
    for other in numbers[..i] { expect distance(number, other) >= 21.0 * pixel }
  }
}

test "on a phone, no number covers another or is cut off" (seed: u16) {
  expect_readable(long_plan(seed))
}

test "not even with all 24 bolts in one place, at the innermost corner" {
  bolts = List.filled_by(24, i => (0, Sling.all[i % 2]))
  expect_readable(plan_of([(600, 0), (12_500, 15_500)], bolts))
}

test "a number that has room is 21 pixels straight into the rock" {
  crag = Crag(Example.tufa_roof.plan())
  for i, number in place_numbers(crag, Sheet.around(crag.plan.cliff, crag.belayer), 25.0) {
    station = crag.plan.bolts[i].station
    expect distance(number, crag.face.point_at(station) - crag.face.outward_at(station) * 525.0)
      < 1.0
  }
}
