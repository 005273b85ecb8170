import ./cliff { Cliff }
import ./fixtures { is_at, plan_of, random_plan, roof }
import ./vector { Vector, between, distance }

fn rigging_at(plan: Plan, station: Station) -> Rigging {
  var memory = Memory()
  (Crag(plan).rope_at(station, edit memory) else panic("no rope")).rigging
}

test "the rope goes through each bolt that the leader has passed, with its own sling" {
  plan = plan_of(roof, [(500, :cm60), (1500, :cm120), (1500, :cm30), (3000, :cm18)])
  clipped = [0, 500, 501, 1500, 1501, 3000].map(station => {
    rigging_at(plan, station).hangers.map(hanger => "{hanger.sling.centimeters}").join(" ")
  })

  expect clipped == ["", "", "60", "60", "60 120 30", "60 120 30"]

  rigging = rigging_at(plan, 2500)
  expect rigging.belayer == Point { x: 3000, y: 1100 }
  expect is_at(Vector.of(rigging.hangers[0].eye), 2021, 2000)
  expect is_at(Vector.of(rigging.hangers[1].eye), 3521, 3979)
  expect is_at(Vector.of(rigging.climber), 5376, 5989)
}

// This works from the corners alone, and not from the Face that the claims and the code share.
fn gap_to_rock(cliff: Cliff, station: Station, point: Point) -> F64 {
  low = cliff.corners[station / 1000]
  high = cliff.corners.get(station / 1000 + 1) else low
  on_rock = between(Vector.of(low.at), Vector.of(high.at), F64(station % 1000) / 1000.0)
  distance(on_rock, Vector.of(point))
}

test "on any cliff, the bolts and the leader are at their places on the rock" (
  seed: u16,
  share: u8,
) {
  plan = random_plan(seed)
  station = plan.cliff.anchor() * Int(share) / 255
  rigging = rigging_at(plan, station)
  expect gap_to_rock(plan.cliff, station, rigging.climber) <= 381.0
  expect rigging.belayer.x >= plan.belay_x and rigging.belayer.y == 1100
  for i, hanger in rigging.hangers {
    expect gap_to_rock(plan.cliff, plan.bolts[i].station, hanger.eye) <= 31.0
  }
}
