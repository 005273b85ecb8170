import ./crag { Crag }
import ./fixtures { long_plan, plan_of, roof }
import ./plan { Plan }

fn sheet_of(plan: Plan) -> Sheet { Sheet.around(plan.cliff, Crag(plan).belayer) }

test "a short route has the smallest sheet, which slides to give the belayer room" {
  sheet = sheet_of(plan_of(roof, []))
  expect (sheet.left, sheet.right(), sheet.top(), sheet.height()) == (0, 14_800, 17_800, 18_800)
  expect sheet_of(plan_of(roof, [], belay_x: 13_500)) == Sheet { left: 1_000, size: 10 }
}

test "a 40 m wall is near the middle of its sheet" {
  sheet = sheet_of(plan_of([(3000, 0), (3000, 40_000)], []))
  expect (sheet.left, sheet.right(), sheet.top()) == (-11_840, 26_640, 44_360)
}

test "a route is drawn as large wherever it is in the sketch" {
  expect sheet_of(plan_of([(15_000, 0), (20_600, 15_500)], [], belay_x: 22_600)).size == 10
}

test "no sheet is larger than the tallest route needs" (seed: u16) {
  expect 10 <= sheet_of(long_plan(seed)).size <= 26
}
