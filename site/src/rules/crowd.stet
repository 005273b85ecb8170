// Finds the shortest rope by moving all of its carabiners at once. That's needed where they meet,
// since neither of two can then shorten the rope while the other holds still.
//
// It's a barrier method. The rope is given some softness, and the rock and the end of each sling
// push a carabiner away, so that the cost has no corner to stick in. Newton's method finds the
// least cost, and then does so again as the softness is taken away.
import ./air { Air }
import ./vector { Vector, distance, path_length }

// A carabiner has to stay within `reach` of its bolt's eye.
pub data Leash { eye: Vector, reach: F64 }

// The rope comes to within a few times its softness of the shortest. These are in millimeters.
const most_softness = 30.0
const least_softness = 0.003

const max_steps = 20
const max_retries = 3

// The rock pushes on a carabiner that's nearer than this many millimeters.
const rock_range = 50.0

// A path is taken to be at least this long, so that it has a direction.
const least_arm = 0.000_001

// Where each carabiner comes to rest. A slack one is just somewhere on the rope.
pub fn settle_together(
  air: Air,
  belayer: Vector,
  leashes: [Leash],
  climber: Vector,
) -> List<Vector> {
  var places = [belayer] + leashes.map(leash => leash.eye) + [climber]
  var softness = most_softness, retries = 0, softer: Strain? = none
  while softness > least_softness / 2.0 {
    softer = settle(air, leashes, edit places, softness, softer)

    // A carabiner that slips round an edge can leave another jammed at the end of its sling, where
    // it only creeps. More softness frees it.
    if softer is none and retries < max_retries {
      (softness, retries) = (min(softness * 100.0, most_softness), retries + 1)
    } else {
      softness /= 10.0
    }
  }

  places[1..=leashes.size]
}

// Returns the strain once the places have come to rest, or none if they don't.
fn settle(
  air: Air,
  leashes: [Leash],
  edit places: List<Vector>,
  softness: F64,
  take softer: Strain?,
) -> Strain? {
  var strain = try strain_of(air, leashes, places, softness)

  // With the stiffness of the last, softer rope, the first step doesn't overshoot the slings.
  if softer is some(last) { strain.stiffness = last.stiffness }
  for step in 0..max_steps {
    (moves, gain) = strain.newton_step()
    if step > 0 and gain < softness { return strain }
    (places, strain) =
      step_down(air, leashes, places, moves, strain.cost, softness) else return strain
  }

  none
}

// Makes as much of these moves as lowers the cost.
fn step_down(
  air: Air,
  leashes: [Leash],
  places: [Vector],
  moves: [Vector],
  cost: F64,
  softness: F64,
) -> (List<Vector>, Strain)? {
  var share = 1.0
  while share > 0.0001 {
    moved = List.filled_by(places.size, i => places[i] + moves[i] * share)
    if strain_of(air, leashes, moved, softness) is some(strain) and strain.cost < cost {
      return (moved, strain)
    }

    share /= 2.0
  }

  none
}

// The cost of a rope, and how that changes as its places move. There's a row for each place's x and
// one for its y. A place only affects the next, so `stiffness[row][k]` is for column `row + k`.
data Strain { cost: F64, forces: List<F64>, stiffness: List<[F64; 4]> }

// It's none if a carabiner is in the rock or out of reach.
fn strain_of(air: Air, leashes: [Leash], places: [Vector], softness: F64) -> Strain? {
  rows = 2 * places.size
  var strain = Strain {
    cost: 0.0,
    forces: List.filled(rows, 0.0),
    stiffness: List.filled(rows, [0.0; 4]),
  }

  for i, leash in leashes {
    try strain.add_sling(i + 1, try air.path(places[i + 1], leash.eye), leash.reach, softness)
    for rock in air.rock_near(places[i + 1], rock_range) {
      strain.add_rock(i + 1, places[i + 1] - rock, softness)
    }
  }

  for i in 0..places.size - 1 {
    strain.add_rope(i, try air.path(places[i], places[i + 1]), softness)
  }

  strain
}

// The rope from this place to the next costs about its length, and is rounded off near zero.
fn Strain.add_rope(edit self, place: Size, path: [Vector], softness: F64) {
  length = path_length(path)
  root = (length * length + softness * softness).sqrt()
  soft = softness + root
  (first, last) = (End.of(path[0], path[1]), End.of(path[path.size - 1], path[path.size - 2]))
  @cost += soft - softness * soft.ln()

  // A straight rope only turns as its ends move past each other. One that goes round rock has an
  // end that swings by itself on each side.
  if path.size == 2 {
    @add_spring(place, first.out, first.out * -1.0, length / soft, softness / (soft * root))
    @add_spring(place, first.across(), first.across() * -1.0, 0.0, 1.0 / soft)
  } else {
    @add_spring(place, first.out, last.out, length / soft, softness / (soft * root))
    @add_spring(place, first.across(), Vector {}, 0.0, length / soft / first.arm)
    @add_spring(place, Vector {}, last.across(), 0.0, length / soft / last.arm)
  }
}

// A sling costs more without limit as it nears its reach.
fn Strain.add_sling(edit self, place: Size, path: [Vector], reach: F64, softness: F64) -> ()? {
  (length, end) = (max(path_length(path), least_arm), End.of(path[0], path[1]))
  room = reach * reach - length * length
  if room <= 0.0 { return none }
  tension = 2.0 * softness * length / room
  @cost -= softness * room.ln()
  @add_spring(place, end.out, Vector {}, tension, tension / length + tension * tension / softness)
  @add_spring(place, end.across(), Vector {}, 0.0, tension / end.arm)
  ()
}

// So does the rock as a carabiner nears it, starting from nothing at `rock_range`.
fn Strain.add_rock(edit self, place: Size, away: Vector, softness: F64) {
  gap = away.length()
  tension = softness / rock_range - softness / gap
  @cost += softness * (gap / rock_range - 1.0 - (gap / rock_range).ln())
  @add_spring(place, away.unit(), Vector {}, tension, softness / (gap * gap))
}

// One end of a path: the way that lengthens it, and how far off the point is that it swings round.
data End { out: Vector, arm: F64 }

fn End.of(end: Vector, pivot: Vector) -> End {
  arm = distance(end, pivot)
  if arm < least_arm {
    End { out: Vector { x: 1.0 }, arm: least_arm }
  } else {
    End { out: (end - pivot) / arm, arm }
  }
}

fn End.across(self) -> Vector { @out.turned_right() }

// A spring that's stretched as this place moves along `here`, and as the next moves along `next`.
// Its tension and stiffness are the first and second derivatives of a cost.
fn Strain.add_spring(
  edit self,
  place: Size,
  here: Vector,
  next: Vector,
  tension: F64,
  stiffness: F64,
) {
  shares = [here.x, here.y, next.x, next.y]
  for i in 0..4 {
    @forces[2 * place + i] -= tension * shares[i]
    for j in i..4 {
      @stiffness[2 * place + i][j - i] += stiffness * shares[i] * shares[j]
    }
  }
}

// The moves that would balance the forces, and about twice the cost that they'd save. The rope's
// two ends stay still. This is Gaussian elimination.
fn Strain.newton_step(self) -> (List<Vector>, F64) {
  var rows = copy @stiffness, forces = copy @forces
  end = rows.size - 2
  for i in 2..end {
    for k in 1..min(4, end - i) {
      factor = rows[i][k] / rows[i][0]
      for column in k..4 { rows[i + k][column - k] -= factor * rows[i][column] }
      forces[i + k] -= factor * forces[i]
    }
  }

  var moves = List.filled(rows.size, 0.0), gain = 0.0
  for i in reverse 2..end {
    for k in 1..min(4, end - i) { forces[i] -= rows[i][k] * moves[i + k] }
    moves[i] = forces[i] / rows[i][0]
    gain += moves[i] * @forces[i]
  }

  (List.filled_by(rows.size / 2, i => Vector { x: moves[2 * i], y: moves[2 * i + 1] }), gain)
}
