// Proposes ways to give each bolt one line of the advice. It works out no rope, so Folding decides
// whether a proposal still helps at every line.
import ./advice { Advice, Change, changed }
import ./plan { Plan }

// The whole list as it would be with these bolts folded.
pub data Fold { bolts: List<Size>, changes: List<Change> }

// The folds that the kit allows and that make the list no longer.
pub fn folds_of(advice: Advice) -> List<Fold> {
  bolts = repeated_bolts(advice)
  if bolts.is_empty() { return [] }
  changes = folded(advice, bolts)
  if changes.size > advice.suggestions.size or not fits_kit(advice.start.plan, changes) { return [] }
  [Fold { bolts, changes }]
}

fn repeated_bolts(advice: Advice) -> List<Size> {
  var bolts = List<Size>()
  for bolt in 0..advice.start.plan.bolts.size {
    if advice.suggestions.count(it => it.change.bolts().has(bolt)) > 1 { bolts.push(bolt) }
  }

  bolts
}

// Each of these bolts goes straight to its last sling, where it's first named. A swap that names one
// of them comes apart, and leaves the other bolt with a line of its own.
fn folded(advice: Advice, bolts: [Size]) -> List<Change> {
  (start, end) = (advice.start.plan, advice.end().plan)
  var changes = List<Change>(), done = Set<Size>()
  for suggestion in advice.suggestions {
    named = suggestion.change.bolts()
    if not named.any(bolt => bolts.has(bolt)) {
      changes.push(suggestion.change)
      continue
    }

    for position in named {
      if not bolts.has(position) {
        changes.push(Change { position, sling: suggestion.after.plan.bolts[position].sling })
      } else if not done.has(position) {
        done.add(position)
        sling = end.bolts[position].sling
        if sling != start.bolts[position].sling { changes.push(Change { position, sling }) }
      }
    }
  }

  changes
}

fn fits_kit(start: Plan, changes: [Change]) -> Bool {
  var plan = copy start
  for change in changes { plan = changed(plan, change) else return false }
  true
}
