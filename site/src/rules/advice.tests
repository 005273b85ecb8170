import ./fixtures {
  all_sharp, climb_of, high_ledge, long_plan, plan_of, random_plan, roof, wall, with_spares,
}
import ./search { Search }

pub fn advice_for(plan: Plan) -> Advice {
  var search = Search(climb_of(plan))
  while search.advance() {}
  search.advice
}

fn changes_for(plan: Plan) -> List<Change> { advice_for(plan).suggestions.map(it => it.change) }

// The second bolt is tucked into the back of the roof.
fn tucked() -> Plan {
  plan_of(roof, [(300, :cm18), (950, :cm18), (2500, :cm18)], belay_x: 2500)
}

test "the only long sling goes on the bolt at the back of the roof" {
  expect changes_for(with_spares(tucked(), [:cm120])) == [Change { position: 1, sling: :cm120 }]
}

test "nothing is suggested from an empty kit, or for a rope that runs straight" {
  expect changes_for(with_spares(tucked(), [])) == []
  expect changes_for(plan_of(wall, [(300, :cm18), (600, :cm18)], belay_x: 2500)) == []
}

test "a long sling that's wasted is swapped to where it helps" {
  plan = with_spares(plan_of(roof, [(950, :cm18), (2500, :cm120)], belay_x: 2500), [])
  expect changes_for(plan) == [Change { position: 0, sling: :cm120, donor: 1 }]
}

// With the longer sling, the rope would come into contact with the bulge above the ledge.
test "a sling that would put the rope on a sharp edge isn't suggested" {
  var plan = with_spares(plan_of(high_ledge, [(3400, :cm120)], belay_x: 12_158), [:cm180])
  expect changes_for(plan) == [Change { position: 0, sling: :cm180 }]
  plan.set_sharp(4, true)
  expect changes_for(plan) == []
}

// Each stage and sharp edge that meet, read from the ropes and not from the stages' own lists.
fn contacts(climb: Climb) -> List<(Size, Size)> {
  var found = List<(Size, Size)>()
  for pose in climb.poses {
    for edge in pose.sharp_edges {
      if not found.has((pose.rope.clips.size, edge)) { found.push((pose.rope.clips.size, edge)) }
    }
  }

  found
}

test "no step of the advice puts a stage on a sharp edge that it was clear of" (seed: u16) {
  set_time_limit(120s)
  advice = advice_for(all_sharp(random_plan(seed, most_bolts: 5, most_corners: 8)))
  for index, suggestion in advice.suggestions {
    before = contacts(advice.climb_after(index))
    expect contacts(suggestion.after).all(contact => before.has(contact))
  }
}

test "a swap is offered where the spare sling would put a stage on a sharp edge" {
  corners = [
    (7277, 0), (5513, 0), (7378, 1798), (4320, 7232), (2731, 9768), (4267, 10_111), (7885, 12_032),
    (5000, 13_125), (7112, 13_631),
  ]
  bolts: List<(Int, Sling)> = [(3061, :cm180), (4674, :cm120), (5442, :cm60)]
  var plan = with_spares(plan_of(corners, bolts, belay_x: 2920), [:cm180])
  expect changes_for(plan).first() == Change { position: 1, sling: :cm180 }
  plan.set_sharp(5, true)
  expect changes_for(plan).first() == Change { position: 1, sling: :cm180, donor: 0 }
}

pub fn is_better(plan: Plan, than: Climb) -> Bool {
  climb = climb_of(plan)
  climb.worst_grams() <= than.worst_grams() - 100
    and contacts(climb).all(contact => contacts(than).has(contact))
}

fn expect_nothing_left(plan: Plan) {
  advice = advice_for(plan)
  last = advice.climb_after(advice.suggestions.size)
  for position, bolt in last.plan.bolts {
    for sling in Sling.all {
      if sling.centimeters <= bolt.sling.centimeters or last.plan.spare(sling) == 0 { continue }
      var other = copy last.plan
      other.set_sling(position, sling)
      expect not is_better(other, last)
    }
  }
}

test "once the advice is followed, no spare longer sling helps" (seed: u16) {
  set_time_limit(120s)
  expect_nothing_left(random_plan(seed, most_bolts: 3))
}

test "no spare longer sling helps after the advice on a long route" (seed: u16) {
  set_time_limit(180s)
  expect_nothing_left(long_plan(seed, most_bolts: 3, most_corners: 10))
}

test "a slack sling is lengthened if its carabiner is holding another back" {
  expect_nothing_left(random_plan(each(4106, 4248, 9771, 18_630), most_bolts: 3))
}
