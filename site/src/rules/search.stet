// Looks for longer slings, one change after another. A quick estimate ranks the changes, and then
// the whole climb is worked out again before one is suggested.
import ./advice { Advice, Change, changed, least_gain_grams }
import ./climb { Climb, Pose }
import ./crag { Crag }
import ./kit { Sling }
import ./plan { Plan }

// An estimate lays one rope, so this many are less work than a long climb.
const estimates_per_step = 24

// What a change would do for the leader at the end of the worst stage.
data Estimate { change: Change, grams: Int, sharp_count: Size }

// To find the next suggestion, every change is estimated. Then those that look promising are tried,
// with the best first.
pub type Search {
  pub readonly advice: Advice,
  unestimated: List<Change>,
  estimates: List<Estimate> = [],
  untried: List<Change> = [],
}

pub fn Search.new(take start: Climb) -> Search {
  claim identical(result.advice.start, old start)

  Search { unestimated: possible_changes(start), advice: Advice(start) }
}

// Does a little more, so that the page can pause between calls. Returns false once no change helps.
pub fn Search.advance(edit self) -> Bool {
  claim identical(@advice.start, old @advice.start)
  claim Climb.of.calls.size <= 1 and Pose.laid_afresh.calls.size <= 24

  if not @unestimated.is_empty() {
    @estimate_some()
  } else if not @untried.is_empty() {
    @try_next()
  } else {
    return false
  }

  true
}

fn Search.estimate_some(edit self) {
  count = min(@unestimated.size, estimates_per_step)
  for change in @unestimated[..count] {
    if estimate(@advice.end(), change) is some(found) { @estimates.push(found) }
  }

  @unestimated.remove_range(0, count)
  if @unestimated.is_empty() { @untried = ranked(replace(edit @estimates, [])) }
}

fn Search.try_next(edit self) {
  change = @untried.remove(0)
  match @advice.try_change(change) {
    :added(_) => (@unestimated, @untried) = (possible_changes(@advice.end()), [])

    // A swap also shortens another sling, which may keep the rope clear where a spare doesn't.
    :adds_contact if change.donor is none =>
      @untried.append(swaps(@advice.end().plan, change.position, change.sling))
    :adds_contact | :no_help => {}
  }
}

fn worst_pose(climb: Climb) -> read Pose { climb.poses[climb.stages[climb.worst_stage()].pose] }

// Even a slack sling is tried, since its carabiner may be holding back another that it has met.
fn possible_changes(climb: Climb) -> List<Change> {
  var changes = List<Change>()
  for position in 0..worst_pose(climb).rope.clips.size {
    changes.append(longer_slings(climb.plan, position))
  }

  changes
}

// This is none unless the change helps at the worst stage.
fn estimate(climb: Climb, change: Change) -> Estimate? {
  worst = worst_pose(climb)
  pose = try Pose.laid_afresh(Crag(try changed(climb.plan, change)), worst.station)

  // An estimate can differ from the whole climb's figure by a few grams, so it has a lower bar.
  if pose.drag.grams + least_gain_grams / 2 > worst.drag.grams { return none }
  Estimate { change, grams: pose.drag.grams, sharp_count: pose.sharp_edges.size }
}

// Among the changes that help about as much as the best, one that touches fewer sharp edges comes
// first, and then one with a shorter sling, since a longer one also lengthens a fall.
fn ranked(estimates: [Estimate]) -> List<Change> {
  least = estimates.map(it => it.grams).min() else 0
  estimates
    .sorted_by(
      it => (
        (it.grams - least) / least_gain_grams,
        it.sharp_count,
        it.change.sling.centimeters,
        it.grams,
      )
    )
    .map(it => it.change)
}

fn longer_slings(plan: Plan, position: Size) -> List<Change> {
  var changes = List<Change>()
  for sling in Sling.all {
    if sling.reach() <= plan.bolts[position].sling.reach() { continue }
    if plan.spare(sling) > 0 {
      changes.push(Change { position, sling })
    } else {
      changes.append(swaps(plan, position, sling))
    }
  }

  changes
}

fn swaps(plan: Plan, position: Size, sling: Sling) -> List<Change> {
  var changes = List<Change>()
  for donor, bolt in plan.bolts {
    if bolt.sling == sling { changes.push(Change { position, sling, donor }) }
  }

  changes
}
