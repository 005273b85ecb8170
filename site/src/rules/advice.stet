// A list of changes of sling, in which each builds on those before it, and the rules for them.
import ./climb { Climb, Stage }
import ./crag { Crag }
import ./kit { Sling }
import ./plan { Plan }

// A smaller gain than this wouldn't show in figures that are given to a tenth of a kilogram.
pub const least_gain_grams = 100

const warning_grams = 500

// The bolt at `position` gets this sling. It's a spare one, or else it comes from the `donor` bolt,
// which gets the other's in exchange.
pub data Change { position: Size, sling: Sling, donor: Size? = none }

// The positions of the bolts that its line names.
pub fn Change.bolts(self) -> List<Size> {
  if @donor is some(donor) { [@position, donor] } else { [@position] }
}

// `after` is the climb once this change and all the earlier ones have been made.
pub data Suggestion { change: Change, after: Climb }

pub type Advice { pub readonly start: Climb, pub readonly suggestions: List<Suggestion> }
  claim every i, suggestion in @suggestions {
    follows_from(suggestion, if i == 0 { @start } else { @suggestions[i - 1].after })
  }

spec fn follows_from(suggestion: Suggestion, before: Climb) -> Bool {
  after = suggestion.after
  is_carried_out(suggestion.change, before.plan, after.plan)
    // It moves no bolt and no rock, and takes no more of any length than the kit has.
    and after.plan.is_same_route(before.plan)
    and every sling in Sling.all { after.plan.in_use(sling) <= before.plan.kit.count(sling) }
    // Its figures are those that the page will work out once it's applied.
    and identical(Climb.of(Crag(after.plan)), some(after))
    // It lowers the worst drag by at least 0.1 kg.
    and after.worst_grams() + 100 <= before.worst_grams()
    and stays_clear(before, after)
}

// No sharp edge comes into the climb, or into any stage that was clear of it.
spec fn stays_clear(before: Climb, after: Climb) -> Bool {
  every edge in after.sharp_edges { before.sharp_edges.has(edge) }
    and every number, stage in after.stages {
      every edge in stage.sharp_edges { before.stages[number].sharp_edges.has(edge) }
    }
}

// Whether the slings have changed just as the change says.
spec fn is_carried_out(change: Change, before: Plan, after: Plan) -> Bool {
  change.position < before.bolts.size
    and before.bolts.size == after.bolts.size
    and every i, bolt in after.bolts {
      if i == change.position {
        bolt.sling == change.sling
      } else {
        bolt.sling == before.bolts[if change.donor == i { change.position } else { i }].sling
      }
    }
}

pub fn Advice.new(take start: Climb) -> Advice {
  claim identical(result.start, old start) and result.suggestions.is_empty()

  Advice { start, suggestions: [] }
}

// The climb once this many of the suggestions have been followed.
pub fn Advice.climb_after(self, count: Size) -> read Climb {
  if count == 0 { @start } else { @suggestions[count - 1].after }
}

// The climb once all of them have been.
pub fn Advice.end(self) -> read Climb { @climb_after(@suggestions.size) }

// However many are followed, the route and the kit are the same, no stage touches a sharp edge that
// it was clear of, and each has taken at least 0.1 kg off the drag.
pub proof fn following_advice_does_no_harm(advice: Advice, count: Size) {
  require count <= advice.suggestions.size

  spec after = advice.climb_after(count)
  claim after.plan.is_same_route(advice.start.plan)
  claim every edge in after.sharp_edges { advice.start.sharp_edges.has(edge) }
  claim every number, stage in after.stages {
    every edge in stage.sharp_edges { advice.start.stages[number].sharp_edges.has(edge) }
  }

  claim after.worst_grams() + 100 * count <= advice.start.worst_grams()

  if count > 0 {
    following_advice_does_no_harm(advice, count - 1)
    prove follows_from(advice.suggestions[count - 1], advice.climb_after(count - 1))
  }
}

// A stage, with its drag before and after a suggestion.
pub data Rise { stage: Size, from_grams: Int, to_grams: Int }

// What the suggestion at `index` costs, if that's enough to warn of.
pub fn Advice.warning(self, index: Size) -> Rise? {
  require index < @suggestions.size
  claim is_fair_warning(result, @climb_after(index).stages, @suggestions[index].after.stages)

  (before, after) = (@climb_after(index).stages, @suggestions[index].after.stages)
  var stage = 0
  for i in 1..after.size {
    if after[i].grams - before[i].grams > after[stage].grams - before[stage].grams { stage = i }
  }

  (from_grams, to_grams) = (before[stage].grams, after[stage].grams)
  if to_grams - from_grams >= warning_grams { Rise { stage, from_grams, to_grams } } else { none }
}

// There's a warning just when a stage rises by 500 g or more. It has the figures of the stage that
// rises most, or of the earliest on a tie.
spec fn is_fair_warning(warning: Rise?, before: [Stage], after: [Stage]) -> Bool {
  rise = warning else return every i, stage in after { stage.grams < before[i].grams + 500 }
  most = rise.to_grams - rise.from_grams
  most >= 500
    and before.get(rise.stage)?.grams == rise.from_grams
    and after.get(rise.stage)?.grams == rise.to_grams
    and every i, stage in after { stage.grams - before[i].grams <= most }
    and every i in 0..rise.stage { after[i].grams - before[i].grams < most }
}

// Once a suggestion is applied, the page works the climb out afresh. No stage of that is half a
// kilogram heavier unless there was a warning, and a stage that was warned of has the figure given.
pub proof fn no_heavier_stage_is_a_surprise(advice: Advice, index: Size, shown: Climb) {
  require index < advice.suggestions.size
  require identical(Climb.of(Crag(advice.climb_after(index + 1).plan)), some(shown))

  spec was = advice.climb_after(index).stages
  claim match advice.warning(index) {
    some(rise) => shown.stages[rise.stage].grams == rise.to_grams
    none => every i, stage in shown.stages { stage.grams - was[i].grams < 500 }
  }
}

// `cost_a_climb` is false if the climb with the change was already known.
pub type Verdict = added(cost_a_climb: Bool) | no_help | adds_contact

// This is the only way that a line joins the advice. The kit has to have its sling, and the whole
// climb with the change has to drag less and touch no new sharp edge. Working that climb out is
// slow, so it's taken from the `known` advice if that has it.
pub fn Advice.try_change(edit self, change: Change, known: read Advice? = none) -> Verdict {
  claim identical(@start, old @start)
  claim @suggestions.size == old @suggestions.size + if result is :added(_) { 1 } else { 0 }
  claim Climb.of.calls.size <= if result == :added(cost_a_climb: false) { 0 } else { 1 }
  claim if result is :added(cost_a_climb) { cost_a_climb == not is_known(@end().plan, known) }

  before = @end()
  plan = changed(before.plan, change) else return :no_help
  reused = known?.climb_for(plan)
  cost_a_climb = reused is none
  after = reused else Climb.of(Crag(plan)) else return :no_help
  if not is_enough_gain(before, after) { return :no_help }
  if not adds_no_contact(before, after) { return :adds_contact }
  @add(Suggestion { change, after })
  :added(cost_a_climb)
}

fn Advice.add(edit self, take suggestion: Suggestion) {
  proved require follows_from(suggestion, @end())
  claim identical(@start, old @start) and @suggestions.size == old @suggestions.size + 1
  claim identical(@end(), (old suggestion).after)

  @suggestions.push(suggestion)
}

spec fn is_known(plan: Plan, known: Advice?) -> Bool {
  known is some(advice) and any suggestion in advice.suggestions { suggestion.after.plan == plan }
}

// The climb of a suggestion that leaves just this plan, if there's one.
fn Advice.climb_for(self, plan: Plan) -> Climb? {
  claim (result is not none) == is_known(plan, self)
  claim result is none or identical(result, Climb.of(Crag(plan)))
  claim Climb.of never called

  @suggestions.first_where(it => it.after.plan == plan)?.after
}

fn is_enough_gain(before: Climb, after: Climb) -> Bool {
  after.worst_grams() + least_gain_grams <= before.worst_grams()
}

fn adds_no_contact(before: Climb, after: Climb) -> Bool {
  proved require after.stages.size == before.stages.size
  claim result == stays_clear(before, after)

  after.sharp_edges.all(edge => before.sharp_edges.has(edge))
    and every number, stage in after.stages {
      stage.sharp_edges.all(edge => before.stages[number].sharp_edges.has(edge))
    }
}

// This is none if the kit or the donor hasn't got the sling.
pub fn changed(before: Plan, change: Change) -> Plan? {
  claim if result is some(after) {
    after.is_same_route(before) and is_carried_out(change, before, after)
  }

  var plan = copy before
  if change.donor is some(donor) {
    if plan.bolts.get(donor)?.sling != change.sling { return none }
    plan.swap_slings(change.position, donor) catch _ { return none }
  } else {
    plan.set_sling(change.position, change.sling) catch _ { return none }
  }

  plan
}
