import ./advice { Change, advice_for, climb_of, is_better }
import ./fixtures { random_plan }
import ./kit { Sling }
import ./plan { Plan }

fn folded(found: Advice) -> Advice {
  var folding = Folding(found)
  while folding.advance() {}
  folding.advice
}

fn changes_of(advice: Advice) -> List<Change> { advice.suggestions.map(it => it.change) }

// A drawn route with the shortest sling on every bolt, and the examples' kit.
fn unracked(seed: Int) -> Plan {
  var plan = random_plan(seed)
  plan.set_kit_count(:cm18, 12)
  for position in 0..plan.bolts.size { plan.set_sling(position, :cm18) }
  for i, count in [12, 2, 3, 2, 1] { plan.set_kit_count(Sling.all[i], count) }
  plan
}

fn names(change: Change, bolt: Size) -> Bool { change.position == bolt or change.donor == bolt }

// A plain model of the list with every bolt folded, whatever that does to the drag.
fn fully_folded(found: Advice) -> List<Change> {
  (today, start, end) = (changes_of(found), found.start.plan.bolts, found.end().plan.bolts)
  var lines = List<Change>()
  for i, change in today {
    bolts = [some(change.position), change.donor].filter_map(it => it)
    if bolts.all(bolt => today.count(it => names(it, bolt)) == 1) {
      lines.push(change)
      continue
    }

    for bolt in bolts {
      if today[..i].any(it => names(it, bolt)) or start[bolt].sling == end[bolt].sling { continue }
      lines.push(Change { position: bolt, sling: end[bolt].sling })
    }
  }

  lines
}

// The worst drag after each line, as someone finds who racks the slings by hand. It's none if a
// line has no sling to use, doesn't help, or brings a sharp edge into a stage.
fn drags_by_hand(start: Plan, lines: [Change]) -> List<Int>? {
  var plan = copy start, drags = List<Int>()
  for line in lines {
    before = climb_of(plan)
    if line.donor is some(donor) {
      plan.swap_slings(line.position, donor)
    } else {
      plan.set_sling(line.position, line.sling) catch :none_spare { return none }
    }

    if plan.bolts[line.position].sling != line.sling or not is_better(plan, before) { return none }
    drags.push(climb_of(plan).worst_grams())
  }

  drags
}

fn expect_well_folded(plan: Plan) {
  found = advice_for(plan)
  (advice, model) = (folded(found), fully_folded(found))
  expect advice.end().plan == found.end().plan and advice.suggestions.size <= found.suggestions.size
  expect drags_by_hand(plan, changes_of(advice))
    == advice.suggestions.map(it => it.after.worst_grams())
  if model.size <= found.suggestions.size and drags_by_hand(plan, model) is not none {
    expect changes_of(advice) == model
  }
}

test "the advice is folded as a plain model says, wherever that keeps the rules" (seed: u16) {
  set_time_limit(300s)
  expect_well_folded(unracked(seed))
}

test "so it is with slings already on the bolts, and few to spare" (seed: u16) {
  set_time_limit(300s)
  expect_well_folded(random_plan(seed))
}
