// Proposes ways to give each bolt one line of the advice. It works out no rope, so Folding decides
// whether a proposal still helps at every line.
import ./advice { Advice, Change, changed }
import ./plan { Plan }

// The whole list as it would be with these bolts folded.
pub data Fold { bolts: List<Size>, changes: List<Change> }

// The folds that the kit allows and that make the list no longer, with the widest first.
pub fn folds_of(advice: Advice) -> List<Fold> {
  var folds = List<Fold>()
  for bolts in groups_to_fold(advice) {
    changes = folded(advice, bolts)
    if changes.size > advice.suggestions.size or folds.any(it => it.changes == changes) { continue }
    if fits_kit(advice.start.plan, changes) { folds.push(Fold { bolts, changes }) }
  }

  folds
}

// A bolt that has passed a sling to another may only fold along with it. So these are all the bolts
// that have several lines, then those that swaps tie together, then each line's, and then each alone.
fn groups_to_fold(advice: Advice) -> List<List<Size>> {
  repeated = repeated_bolts(advice)
  lines = advice.suggestions.map(it => it.change.bolts())
  var groups: List<List<Size>> = [repeated]
  for bolt in repeated { groups.push(tied_to(bolt, lines)) }
  groups.extend(lines)
  for bolt in repeated { groups.push([bolt]) }
  groups.map(group => repeated.filter(bolt => group.has(bolt))).filter(group => not group.is_empty())
}

// This bolt, and all that a chain of swaps leads to from it.
fn tied_to(bolt: Size, lines: [List<Size>]) -> List<Size> {
  var tied: List<Size> = [bolt]
  while lines.first_where(line => line.count(it => tied.has(it)) == 1 and line.size == 2) is some(swap) {
    tied.extend(swap.filter(it => not tied.has(it)))
  }

  tied
}

fn repeated_bolts(advice: Advice) -> List<Size> {
  var bolts = List<Size>()
  for bolt in 0..advice.start.plan.bolts.size {
    if advice.suggestions.count(it => it.change.bolts().has(bolt)) > 1 { bolts.push(bolt) }
  }

  bolts
}

// Each of these bolts goes straight to its last sling, where it's first named. A swap that names one
// of them comes apart, and leaves the other bolt with a line of its own.
fn folded(advice: Advice, bolts: [Size]) -> List<Change> {
  (start, end) = (advice.start.plan, advice.end().plan)
  var changes = List<Change>(), done = Set<Size>()
  for suggestion in advice.suggestions {
    named = suggestion.change.bolts()
    if not named.any(bolt => bolts.has(bolt)) {
      changes.push(suggestion.change)
      continue
    }

    for position in named {
      if not bolts.has(position) {
        changes.push(Change { position, sling: suggestion.after.plan.bolts[position].sling })
      } else if not done.has(position) {
        done.add(position)
        sling = end.bolts[position].sling
        if sling != start.bolts[position].sling { changes.push(Change { position, sling }) }
      }
    }
  }

  changes
}

fn fits_kit(start: Plan, changes: [Change]) -> Bool {
  var plan = copy start
  for change in changes { plan = changed(plan, change) else return false }
  true
}
