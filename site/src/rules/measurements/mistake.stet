// Why some measurements were refused.
import ../cliff { Flaw }
import ../kit { Sling }

// Lines count from 1, with the blank ones.
pub data Mistake { line: Int?, fault: Fault }

pub type Keyword = corner | bolt | belayer | kit

pub type Fault =
  | unknown_word
  | unreadable(Keyword)
  | repeated(Keyword)
  | no_such_sling
  | too_many_in_kit
  | too_many_corners
  | too_many_bolts
  | bolt_before_foot
  | no_cliff
  | misplaced_foot
  | below_ground
  | too_high
  | too_deep
  | unsound(Flaw)
  | belayer_too_far
  | negative_distance
  | past_next_corner(millimeters: Int)
  | past_anchor
  | short_of(sling: Sling, in_kit: Int)
