// Proposes ways to give each bolt one line of the advice. It works out no rope, so Folding decides
// whether a proposal still helps at every line.
import ./advice { Advice, Change, changed }
import ./plan { Plan }

// The whole list as it would be with these bolts folded.
pub data Fold { bolts: List<Size>, changes: List<Change> }

pub spec fn names_no_bolt_twice(advice: Advice) -> Bool {
  every bolt in 0..advice.start.plan.bolts.size {
    advice.suggestions.count(it => it.change.position == bolt or it.change.donor == bolt) <= 1
  }
}

// The folds that the kit allows and that make the list no longer, with the widest first.
pub fn folds_of(advice: Advice) -> List<Fold> {
  claim every fold in result { fold.changes.size <= advice.suggestions.size }
  claim if names_no_bolt_twice(advice) { result.is_empty() }

  repeated = repeated_bolts(advice)
  if repeated.is_empty() { return [] }
  var folds = List<Fold>()
  for bolts in groups_to_fold(advice, repeated) {
    plain = folded(advice, bolts)
    joined = with_trades_joined(advice.start.plan, plain)
    for changes in [plain, joined, folded(advice, bolts, donor_first: true)] {
      if changes.size > advice.suggestions.size { continue }
      if folds.any(it => it.changes == changes) { continue }
      if fits_kit(advice.start.plan, changes) { folds.push(Fold { bolts, changes }) }
    }
  }

  folds
}

// A bolt that has passed a sling to another may only fold along with it. So of the bolts that have
// several lines, these are all, then those that swaps tie together, each line's, and each alone.
fn groups_to_fold(advice: Advice, repeated: List<Size>) -> List<List<Size>> {
  lines = advice.suggestions.map(it => it.change.bolts())
  var groups: List<List<Size>> = [repeated]
  for bolt in repeated { groups.push(tied_to(bolt, lines)) }
  groups.extend(lines)
  for bolt in repeated { groups.push([bolt]) }
  groups.map(group => repeated.filter(bolt => group.has(bolt))).filter(it => not it.is_empty())
}

// This bolt, and all that a chain of swaps leads to from it.
fn tied_to(bolt: Size, lines: [List<Size>]) -> List<Size> {
  var tied: List<Size> = [bolt]
  swaps = lines.filter(line => line.size == 2)
  while swaps.first_where(line => tied.has(line[0]) != tied.has(line[1])) is some(swap) {
    tied.extend(swap.filter(it => not tied.has(it)))
  }

  tied
}

fn repeated_bolts(advice: Advice) -> List<Size> {
  claim result.is_empty() == names_no_bolt_twice(advice)

  var bolts = List<Size>()
  for bolt in 0..advice.start.plan.bolts.size {
    lines = advice.suggestions.count(it => it.change.position == bolt or it.change.donor == bolt)
    if lines > 1 { bolts.push(bolt) }
  }

  bolts
}

// Each of these bolts goes straight to its last sling, where it's first named. A swap that names
// one of them comes apart, and leaves the other bolt with a line of its own.
fn folded(advice: Advice, bolts: [Size], donor_first: Bool = false) -> List<Change> {
  (start, end) = (advice.start.plan, advice.end().plan)
  var changes = List<Change>(), done = Set<Size>()
  for suggestion in advice.suggestions {
    named = suggestion.change.bolts()
    if not named.any(bolt => bolts.has(bolt)) {
      changes.push(suggestion.change)
      continue
    }

    for position in if donor_first { named.reversed() } else { named } {
      if not bolts.has(position) {
        changes.push(Change { position, sling: suggestion.after.plan.bolts[position].sling })
      } else if not done.has(position) {
        done.add(position)
        sling = end.bolts[position].sling
        if sling != start.bolts[position].sling { changes.push(Change { position, sling }) }
      }
    }
  }

  changes
}

// Two bolts that only trade slings, in lines next to each other, get one swap. Apart, the one would
// have to give up its longer sling for nothing before the other could have it.
fn with_trades_joined(start: Plan, changes: [Change]) -> List<Change> {
  var joined = List<Change>()
  for change in changes {
    if joined.last() is some(above) and is_trade(above, change, start, changes) {
      is_longer = change.sling.reach() > above.sling.reach()
      (taker, donor) = if is_longer { (change, above) } else { (above, change) }
      joined[joined.size - 1] = Change { ..taker, donor: donor.position }
    } else {
      joined.push(change)
    }
  }

  joined
}

// Whether each is its bolt's only line and no swap, and gives it the sling that the other's has.
fn is_trade(first: Change, second: Change, start: Plan, changes: [Change]) -> Bool {
  [(first, second), (second, first)].all(((line, other)) => {
    line.donor is none
      and line.sling == start.bolts[other.position].sling
      and changes.count(it => it.bolts().has(line.position)) == 1
  })
}

fn fits_kit(start: Plan, changes: [Change]) -> Bool {
  var plan = copy start
  for change in changes { plan = changed(plan, change) else return false }
  true
}
