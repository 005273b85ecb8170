import ./fixtures { plan_of, roof, wall }

fn stations(plan: Plan) -> List<Int> { plan.bolts.map(bolt => Int(bolt.station)) }

test "a bolt that's moved past another takes its place in the order, with its own sling" {
  var plan = plan_of(wall, [(200, :cm60), (400, :cm18), (600, :cm30)])
  plan.move_bolt(0, 500)
  expect plan.bolts.map(bolt => bolt.sling.centimeters) == [18, 60, 30]
  plan.move_bolt(0, 9000)
  expect stations(plan) == [400, 600, 1000]
}

test "a new bolt gets the shortest spare sling, until the kit is empty" {
  var plan = Plan(plan_of(wall, []).cliff, Kit { counts: [1, 0, 1, 0, 0] }, 3000)
  _ = plan.add_bolt(100)
  _ = plan.add_bolt(200)
  expect plan.bolts.map(bolt => bolt.sling.centimeters) == [18, 60]
  expect plan.add_bolt(300) fails Refusal.none_spare
  expect plan.set_sling(0, :cm60) fails Refusal.none_spare
  expect plan.set_kit_count(:cm60, 0) fails Refusal.sling_in_use

  plan.remove_bolt(1)
  plan.set_sling(0, :cm60)
  expect plan.spare(:cm18) == 1 and plan.spare(:cm60) == 0
}

test "there can be 24 bolts" {
  var plan = plan_of(wall, [])
  for i in 0..24 { _ = plan.add_bolt(i * 30) }
  expect plan.add_bolt(900) fails Refusal.too_many_bolts
}

test "there can be 60 corners" {
  var plan = plan_of(List.filled_by(59, i => (2000, i * 600)), [])
  plan.split_side(0)
  expect plan.split_side(9) fails Refusal.too_many_corners
}

test "the belayer can be 22 m from the innermost corner" {
  var plan = plan_of([(600, 0), (20_600, 40_000)], [])
  plan.move_belayer(30_000)
  expect plan.belay_x == 22_600
}

test "bolts stay put when their side is split, and when it's joined again" {
  var plan = plan_of(roof, [(500, :cm18), (1250, :cm18), (1750, :cm18), (2500, :cm18)])
  plan.split_side(1)
  expect stations(plan) == [500, 1500, 2500, 3500]
  plan.remove_corner(2)
  expect stations(plan) == [500, 1250, 1750, 2500]
}

test "bolts keep their share of the way when a corner between unequal sides is removed" {
  var plan = plan_of([(2000, 0), (2000, 2000), (2000, 10_000)], [(500, :cm18), (1500, :cm18)])
  plan.remove_corner(1)
  expect stations(plan) == [100, 600]
}

test "a plan reads back from JSON, unless it has been made to break a rule" {
  plan = plan_of(roof, [(500, :cm60), (2500, :cm18)])
  text = json.encode(plan)
  expect json.try_decode<Plan>(text) == plan
  expect json.try_decode<Plan>(text.replace("[16,16,16,", "[16,16,0,")) is none
  expect json.try_decode<Plan>(text.replace(":2500", ":3001")) is none
  expect json.try_decode<Plan>(text.replace(":2500", ":499")) is none
  expect json.try_decode<Plan>(text.replace(`"id":1`, `"id":0`)) is none
  expect json.try_decode<Plan>(text.replace(":8000", ":3000")) is none
}
