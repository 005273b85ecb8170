import ./rules/fixtures { random_cave }

fn belayer_x(plan: Plan) -> F64 { position(Crag(plan), :belayer).x }

test "one arrow key takes the belayer as far as a drag does, and never the wrong way" (
  seed: u16,
  goes_in: Bool,
  is_long: Bool,
) {
  var plan = random_cave(seed)
  (way, length) = (if goes_in { -1.0 } else { 1.0 }, if is_long { 500.0 } else { 100.0 })
  plan = moved(Crag(plan), :belayer, Vector { x: -way * 25_000.0 })
  furthest = belayer_x(moved(Crag(plan), :belayer, Vector { x: way * 25_000.0 }))
  while belayer_x(plan) != furthest {
    was = belayer_x(plan)
    plan = nudged(Crag(plan), :belayer, Vector { x: way * length })
    expect (belayer_x(plan) - was) * way > 0.0
  }
}
