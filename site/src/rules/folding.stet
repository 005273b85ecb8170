// Folds the advice, so that each bolt has one line wherever the rules of a suggestion allow it. A
// fold is followed line by line, and only takes the list's place if every line keeps those rules.
import ./advice { Advice }
import ./climb { Climb }
import ./folds { Fold, folds_of, names_no_bolt_twice }

// `found` is the search's own list, and `trial` has the lines of the first untried fold that have
// passed so far.
pub type Folding { found: Advice, pub readonly advice: Advice, untried: List<Fold>, trial: Advice }
  // It starts from the same climb, ends with the same slings, and is never longer.
  claim identical(@advice.start, @found.start) and identical(@trial.start, @found.start)
  claim @advice.end().plan == @found.end().plan
  claim @advice.suggestions.size <= @found.suggestions.size
  claim every fold in @untried { fold.changes.size <= @found.suggestions.size }
  // A list with nothing to fold is unchanged.
  claim if names_no_bolt_twice(@found) { identical(@advice, @found) and @untried.is_empty() }

pub fn Folding.new(found: Advice) -> Folding {
  claim identical(result.found, found)

  Folding { found, advice: found, untried: folds_of(found), trial: Advice(found.start) }
}

// Works out one more climb at most, so that the page can pause between calls. Returns false once
// there's nothing left to try.
pub fn Folding.advance(edit self) -> Bool {
  claim identical(@found, old @found)
  claim Climb.of.calls.size <= 1

  changes = copy (@untried.first() else return false).changes

  // A line whose climb the advice already has is quick, so the step goes on to the next.
  while changes.get(@trial.suggestions.size) is some(change) {
    invariant Climb.of never called

    :added(cost_a_climb) = @trial.try_change(change, known: @advice) else break
    if cost_a_climb { return true }
  }

  if @trial.suggestions.size == changes.size and @trial.end().plan == @found.end().plan {
    @advice = @trial

    // What was refused may pass now, but it's less likely to than what's still waiting its turn.
    @untried = folds_of(@advice)
      .sorted_by(fold => @untried.find_where(it => it.bolts == fold.bolts) else @untried.size)
  } else {
    _ = @untried.remove(0)
  }

  @trial = Advice(@found.start)
  true
}
