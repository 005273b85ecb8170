// Why some measurements were refused.

// Lines count from 1, with the blank ones.
pub data Mistake { line: Int?, fault: Fault }

pub type Keyword = corner | bolt | belayer | kit

pub type Fault =
  | unknown_word
  | unreadable(Keyword)
  | repeated(Keyword)
  | no_such_sling
  | too_many_in_kit
  | too_many_corners
  | too_many_bolts
  | bolt_before_foot
