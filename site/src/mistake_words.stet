// Says why some measurements were refused.
import ./rules/cliff { Flaw, max_corners, max_y }
import ./rules/kit { max_count }
import ./rules/measurements/decimals { write_millimeters }
import ./rules/measurements/mistake { Fault, Keyword, Mistake }
import ./rules/measurements/reading { max_belay_depth, max_cliff_depth }
import ./rules/plan { max_bolts }

pub fn explanation(mistake: Mistake) -> Text {
  if mistake.line is some(line) {
    "Line {line}: {reason(mistake.fault)}"
  } else {
    reason(mistake.fault)
  }
}

fn meters(millimeters: Int) -> Text { "{write_millimeters(millimeters)} m" }

fn reason(fault: Fault) -> Text {
  match fault {
    :unknown_word => "This can't be read. A line starts with corner, bolt, belayer or kit."
    :unreadable(keyword) => "This can't be read. {form_of(keyword)}"
    :repeated(keyword) => "There can be only one {keyword.name} line."
    :no_such_sling => "There's no such sling. A sling is 18, 30, 60, 120 or 180 cm."
    :too_many_in_kit => "The kit holds at most {max_count} slings of each length."
    :too_many_corners => "A cliff can have at most {max_corners} corners."
    :too_many_bolts => "A route can have at most {max_bolts} bolts."
    :bolt_before_foot => "A bolt is measured from a corner, so “corner 0 0” has to come first."
    :no_cliff =>
      "There's no cliff. It needs “corner 0 0” for its foot, and a corner for its anchor."
    :misplaced_foot => "The first corner is the foot, so it has to be “corner 0 0”."
    :below_ground => "This corner is below the ground."
    :too_high => "This corner is too high. A cliff can be {meters(max_y)} high at most."
    :too_deep => "The cliff is too deep here. It can be {meters(max_cliff_depth)} at most from its innermost corner to its outermost."
    :unsound(flaw) => trouble_with(flaw)
    :belayer_too_far => "The belayer is too far out. They can be {meters(max_belay_depth)} at most from the innermost corner."
    :negative_distance => "A bolt's distance from its corner can't be negative."
    :past_next_corner(length) =>
      "This bolt is past the next corner, which is {meters(length)} along the rock."
    :past_anchor => "This bolt is past the anchor. After the last corner, a bolt can only be at 0."
    :short_of(sling, in_kit) => "This bolt needs one more {sling.label()} sling than the kit has, which is {in_kit}. A kit line can give more."
  }
}

table form_of(keyword: Keyword) -> Str {
  :corner  => "A corner has two numbers and may be sharp, as in “corner 7.5 -0.4 sharp”."
  :bolt    => "A bolt has a distance and may have a sling, as in “bolt 2.5 60”."
  :belayer => "The belayer has one number, as in “belayer 1.5”."
  :kit     => "The kit has five whole counts, as in “kit 12 2 3 2 1”."
}

table trouble_with(flaw: Flaw) -> Str {
  :crossing    => "The rock meets itself or the ground on its way to this corner."
  :too_thin    => "The rock, or a gap in it, is too thin here. Each corner has to be more than 15 cm from other rock and from the ground."
  :needle      => "The rock turns back too tightly on its way to this corner. A point or a crack can't be narrower than about 18°."
  :low_anchor  => "The last corner is the anchor, which has to be at least 3 m high."
  :no_headwall => "The last corner is the anchor. The cliff goes on straight up for 1.2 m to a flat top, and other rock is in the way of that."
}
