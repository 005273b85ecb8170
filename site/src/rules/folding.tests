import ./advice { Change, advice_for, is_better }
import ./fixtures { all_sharp, climb_of, random_plan, with_kit, with_sling }
import ./plan { Plan }
import ../examples { Example }

fn folded(found: Advice) -> Advice {
  var folding = Folding(found)
  while folding.advance() {}
  folding.advice
}

fn changes_of(advice: Advice) -> List<Change> { advice.suggestions.map(it => it.change) }

// A drawn route with the shortest sling on every bolt, and the examples' kit.
fn unracked(seed: Int) -> Plan {
  var plan = random_plan(seed)
  plan.set_kit_count(:cm18, 12)
  for position in 0..plan.bolts.size { plan.set_sling(position, :cm18) }
  with_kit(plan, [12, 2, 3, 2, 1])
}

fn names(change: Change, bolt: Size) -> Bool { change.position == bolt or change.donor == bolt }

// A plain model of the list with the chosen bolts folded, whatever that does to the drag.
fn model(found: Advice, is_chosen: fn(Size) -> Bool) -> List<Change> {
  (given, start, end) = (changes_of(found), found.start.plan.bolts, found.end().plan.bolts)
  var lines = List<Change>()
  for i, change in given {
    bolts = [some(change.position), change.donor].filter_map(it => it)
    if bolts.all(bolt => not is_chosen(bolt) or given.count(it => names(it, bolt)) == 1) {
      lines.push(change)
      continue
    }

    for bolt in bolts {
      if not is_chosen(bolt) {
        lines.push(Change {
          position: bolt,
          sling: found.climb_after(i + 1).plan.bolts[bolt].sling,
        })
      } else if not given[..i].any(it => names(it, bolt)) and start[bolt].sling != end[bolt].sling {
        lines.push(Change { position: bolt, sling: end[bolt].sling })
      }
    }
  }

  lines
}

// The worst drag after each line, as someone finds who racks the slings by hand. It's none if a
// line has no sling to use, doesn't help, or brings a sharp edge into a stage.
fn drags_by_hand(start: Plan, lines: [Change]) -> List<Int>? {
  var plan = copy start, drags = List<Int>()
  for line in lines {
    before = climb_of(plan)
    if line.donor is some(donor) {
      plan.swap_slings(line.position, donor)
    } else {
      plan.set_sling(line.position, line.sling) catch :none_spare { return none }
    }

    if plan.bolts[line.position].sling != line.sling or not is_better(plan, before) { return none }
    drags.push(climb_of(plan).worst_grams())
  }

  drags
}

fn could_replace(lines: [Change], advice: Advice) -> Bool {
  lines.size <= advice.suggestions.size and drags_by_hand(advice.start.plan, lines) is not none
}

fn expect_well_folded(plan: Plan) {
  found = advice_for(plan)
  (advice, ideal) = (folded(found), model(found, _ => true))
  lines = changes_of(advice)
  expect advice.end().plan == found.end().plan and lines.size <= found.suggestions.size
  expect drags_by_hand(plan, lines) == advice.suggestions.map(it => it.after.worst_grams())
  if could_replace(ideal, found) { expect lines == ideal }

  // A bolt has one line at most, unless it can't be folded, and then it has as many as it had.
  for bolt in 0..plan.bolts.size {
    count = lines.count(it => names(it, bolt))
    if count <= 1 { continue }
    expect count == changes_of(found).count(it => names(it, bolt))
    expect not could_replace(model(advice, it => it == bolt), advice)
  }
}

test "the advice is folded as a plain model says, wherever that keeps the rules" (seed: u16) {
  set_time_limit(300s)
  expect_well_folded(unracked(seed))
}

test "the advice is folded as the model says, with slings on the bolts and few to spare" (
  seed: u16,
) {
  set_time_limit(300s)
  expect_well_folded(random_plan(seed))
}

// The lines, as in "3: 120 → 180 from 1" for a swap with bolt 1.
fn listed(advice: Advice) -> Text {
  lines = List.filled_by(advice.suggestions.size, i => {
    change = advice.suggestions[i].change
    was = advice.climb_after(i).plan.bolts[change.position].sling
    donor = if change.donor is some(bolt) { " from {bolt + 1}" } else { "" }
    "{change.position + 1}: {was.centimeters} → {change.sling.centimeters}{donor}"
  })

  lines.join(", ")
}

fn expect_folds(plan: Plan, from: Str, to: Str) {
  found = advice_for(plan)
  expect listed(found) == from and listed(folded(found)) == to
  expect_well_folded(plan)
}

fn expect_stays(plan: Plan, lines: Str) { expect_folds(plan, from: lines, to: lines) }

test "a bolt keeps its lines if its last sling is still on another bolt at the first of them" {
  expect_stays(
    with_sling(Example.cave.plan(), 5, :cm180),
    "4: 18 → 120, 3: 18 → 120, 7: 18 → 60, 2: 18 → 60, 3: 120 → 180 from 5",
  )
}

test "a bolt keeps its lines if folding them would leave a line that saves under 0.1 kg" {
  expect_stays(
    with_sling(Example.tufa_roof.plan(), 3, :cm120),
    "1: 18 → 120, 5: 18 → 60, 6: 18 → 60, 4: 18 → 30, 2: 18 → 60, 3: 120 → 180, 2: 60 → 120",
  )
}

test "two swaps that share a bolt stay, since three bolts would need three lines" {
  expect_stays(random_plan(3402), "5: 18 → 180 from 2, 7: 120 → 180 from 5")
}

test "a bolt keeps its lines if folding them would put a stage on a sharp edge, and others fold" {
  expect_folds(
    all_sharp(unracked(997)),
    from: "9: 18 → 30, 8: 18 → 30, 9: 30 → 60, 2: 18 → 30, 3: 18 → 60, 2: 30 → 120, 3: 60 → 120, 4: 18 → 60, 2: 120 → 180",
    to: "9: 18 → 30, 8: 18 → 30, 9: 30 → 60, 2: 18 → 180, 3: 18 → 120, 4: 18 → 60",
  )
}

test "the two bolts of a swap fold together, where neither could alone" {
  expect_folds(
    with_sling(Example.long_tufa_line.plan(), 6, :cm180),
    from: "5: 18 → 120, 9: 18 → 120, 3: 18 → 60, 8: 18 → 60, 7: 18 → 60, 4: 18 → 180 from 6, 6: 18 → 30, 11: 18 → 30, 3: 60 → 120 from 9",
    to: "5: 18 → 120, 9: 18 → 60, 3: 18 → 120, 8: 18 → 60, 7: 18 → 60, 4: 18 → 180 from 6, 6: 18 → 30, 11: 18 → 30",
  )
}

test "three bolts that a chain of swaps ties together fold as one" {
  expect_folds(
    random_plan(1990),
    from: "5: 18 → 180, 2: 30 → 120, 7: 30 → 180, 3: 60 → 120, 2: 120 → 180 from 1, 3: 120 → 180 from 5, 5: 120 → 180 from 7",
    to: "5: 18 → 180, 2: 30 → 120, 7: 30 → 120, 3: 60 → 180, 2: 120 → 180 from 1",
  )
}

test "a sling that's passed on through a bolt goes straight to the last one, in one swap" {
  plan = with_kit(with_sling(Example.ledges.plan(), 3, :cm120), [12, 0, 0, 1, 0])
  expect_folds(plan, from: "6: 18 → 120 from 3, 1: 18 → 120 from 6", to: "1: 18 → 120 from 3")
}

test "the bolt that gives up a sling goes first, if the other has to wait for it" {
  expect_folds(
    random_plan(289),
    from: "4: 30 → 60 from 1, 1: 30 → 180",
    to: "1: 60 → 180, 4: 30 → 60",
  )
}
