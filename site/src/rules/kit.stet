// The slings that the climber carries.
import json { Json }

// They're listed from the shortest to the longest.
pub table Sling | centimeters: Int {
  cm18          | 18
  cm30          | 30
  cm60          | 60
  cm120         | 120
  cm180         | 180
}

pub Sling is Json

// How far from its bolt the sling can hold the rope, in millimeters.
pub fn Sling.reach(self) -> Int { @centimeters * 10 }

pub fn Sling.label(self) -> Text { "{@centimeters} cm" }

pub const max_count = 30
pub type Count = Int where 0 <= it <= max_count

// How many there are of each length, in the table's order.
pub data Kit is Json { counts: [Count; 5] }

pub fn Kit.count(self, sling: Sling) -> Count { @counts[Int(sling)] }

pub fn Kit.with_count(self, sling: Sling, count: Count) -> Kit {
  claim every other: Sling {
    result.count(other) == if other == sling { count } else { @count(other) }
  }

  var counts = @counts
  counts[Int(sling)] = count
  Kit { counts }
}
