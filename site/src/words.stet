// How figures and places are written, wherever they show.
import ./rules/cliff { Cliff }
import ./rules/plan { Plan, Refusal }

// This rounds in whole numbers, so two drags that are 100 g apart never read the same.
pub fn kilograms(grams: Int) -> Text {
  tenths = (grams + 50) / 100
  "{(tenths / 10).with_commas()}.{tenths % 10} kg"
}

pub fn meters(millimeters: F64) -> Text { "{(millimeters / 1000.0).to_fixed(1)} m" }

pub fn degrees(angle: F64) -> Text { "{angle.to_fixed(0)}°" }

// What a bend adds to the pull.
pub fn increase(factor: F64) -> Text { "+{((factor - 1.0) * 100.0).to_fixed(0)}%" }

pub fn corner_height(cliff: Cliff, index: Size) -> Text { meters(F64(cliff.corners[index].at.y)) }

// What follows "the edge at", wherever the rope is said to meet one.
pub fn edge_name(cliff: Cliff, index: Size) -> Text {
  require index < cliff.corners.size

  height = corner_height(cliff, index)
  is_shared = cliff.corners[index].is_sharp and any other, corner in cliff.corners {
    other != index and corner.is_sharp and corner_height(cliff, other) == height
  }

  if is_shared { "{height} (corner {index + 1})" } else { height }
}

// So what's said of one sharp edge can't be taken to be about another.
pub proof fn no_two_sharp_edges_share_a_name(cliff: Cliff, one: Size, other: Size) {
  require one < other < cliff.corners.size
  require cliff.corners[one].is_sharp and cliff.corners[other].is_sharp
  claim edge_name(cliff, one) != edge_name(cliff, other)
}

// Where a stage ends.
pub fn goal(plan: Plan, stage: Size) -> Text {
  if stage < plan.bolts.size { "Bolt {stage + 1}" } else { "Anchor" }
}

// The same, for the middle of a sentence.
pub fn the_goal(plan: Plan, stage: Size) -> Text {
  if stage < plan.bolts.size { "bolt {stage + 1}" } else { "the anchor" }
}

pub table reason(refusal: Refusal) -> Str {
  :unsound_rock     => "The rock would cross itself there, or be too thin."
  :too_many_corners => "The cliff has as many corners as the sketch can hold."
  :too_many_bolts   => "The route has as many bolts as the sketch can hold."
  :none_spare       => "There's no spare sling for that. Add one to the kit, or free one from a bolt."
  :sling_in_use     => "Those slings are all on bolts. Take one off first."
  :no_such_bolt     => "That bolt has gone."
}

expect [kilograms(0), kilograms(1049), kilograms(1050), kilograms(9950)]
  == ["0.0 kg", "1.0 kg", "1.1 kg", "10.0 kg"]
