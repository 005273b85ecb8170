// Works out the drag on a rope. Its pull starts at the belayer, grows with the weight of each
// stretch that's lifted, and is multiplied at each bend by the capstan equation.
import ./geometry { Point, squared_distance }
import ./rope { Rope }
import ./vector { Vector }

// These are round figures for a single rope on aluminum and on rough limestone.
pub const carabiner_friction = 0.2
pub const rock_friction = 0.55
pub const grams_per_meter = 60.0
pub const grams_at_belay = 500.0

// Closer together than this many millimeters, two bends count as one. The direction of so short a
// stretch would be mostly rounding.
const merging_distance = 15

// What the rope bends round: the carabiner of a bolt or a corner of the rock, by its position.
pub type Cause = clip(Size) | edge(Size)

// `factor` is what the bend multiplies the pull by.
pub data Bend { cause: Cause, at: Point, degrees: F64, factor: F64 }

// A straight run of rope, and the pull at its upper end.
pub data Stretch { from: Point, to: Point, grams: F64 }

pub data Drag {
  bends: List<Bend>,
  stretches: List<Stretch>,
  // The pull that the climber feels, and what it would be if nothing had any friction.
  grams: Int,
  frictionless_grams: Int,
}

data Turn { cause: Cause, at: Point }

pub fn Drag.of(rope: Rope) -> Drag {
  // The stretches run from the belayer to the climber, with a bend wherever two of them meet.
  claim result.stretches.size == result.bends.size + 1
  claim result.stretches[0].from == rope.rigging.belayer
  claim result.stretches[result.bends.size].to == rope.rigging.climber
  claim every i, bend in result.bends {
    result.stretches[i].to == bend.at and result.stretches[i + 1].from == bend.at
  }

  // A bend is on the rope, and is never measured from a stretch that's too short to have a heading.
  claim every bend in result.bends { rope.points.has(bend.at) }
  claim result.bends.is_empty()
    or every stretch in result.stretches { squared_distance(stretch.from, stretch.to) >= 15 * 15 }

  turns = turns_of(rope)
  line = [rope.rigging.belayer] + turns.map(turn => turn.at) + [rope.rigging.climber]
  var bends = List<Bend>(), stretches = List<Stretch>()
  var grams = grams_at_belay, frictionless = grams_at_belay
  for i in 1..line.size {
    invariant stretches.size == i - 1 and bends.size == min(i - 1, turns.size)
    invariant every j, stretch in stretches {
      stretch.from == line[j] and stretch.to == line[j + 1]
    }

    invariant every j, bend in bends { bend.at == line[j + 1] }

    (from, to) = (line[i - 1], line[i])
    (grams, frictionless) = (lifted(grams, from, to), lifted(frictionless, from, to))
    stretches.push(Stretch { from, to, grams })
    if turns.get(i - 1) is some(turn) {
      bend = bend_at(turn, from, line[i + 1])
      grams *= bend.factor
      bends.push(bend)
    }
  }

  Drag {
    bends,
    stretches,
    grams: grams.round().to_int_clamped(0, 1_000_000_000_000),
    frictionless_grams: frictionless.round().to_int_clamped(),
  }
}

// A stretch that runs downhill helps, but a rope can't push.
fn lifted(grams: F64, from: Point, to: Point) -> F64 {
  max(grams + grams_per_meter * F64(to.y - from.y) / 1000.0, 0.0)
}

fn bend_at(turn: Turn, before: Point, after: Point) -> Bend {
  here = Vector.of(turn.at)
  angle = (here - Vector.of(before)).angle_to(Vector.of(after) - here)
  friction = if turn.cause is :clip(_) { carabiner_friction } else { rock_friction }
  Bend {
    cause: turn.cause,
    at: turn.at,
    degrees: angle.to_degrees(),
    factor: (friction * angle).exp(),
  }
}

// The places where the rope changes direction. Where rock and a carabiner meet, the rock counts.
// The rope goes no further than its ends, so it can't bend at one.
fn turns_of(rope: Rope) -> List<Turn> {
  claim are_spaced_along(rope, result)
  claim if result.last() is some(last) { not are_together(last.at, rope.rigging.climber) }

  var turns = List<Turn>()
  for point in 1..rope.points.size - 1 {
    invariant are_spaced_along(rope, turns)

    turn = Turn { cause: cause_at(rope, point) else continue, at: rope.points[point] }
    if turn.cause is :edge(_) { drop_turns_at(edit turns, turn.at) }
    if not are_together(turns.last()?.at else rope.rigging.belayer, turn.at) { turns.push(turn) }
  }

  drop_turns_at(edit turns, rope.rigging.climber)
  turns
}

spec fn are_spaced_along(rope: Rope, turns: [Turn]) -> Bool {
  every i, turn in turns {
    rope.points.has(turn.at)
      and not are_together(if i == 0 { rope.rigging.belayer } else { turns[i - 1].at }, turn.at)
  }
}

fn drop_turns_at(edit turns: List<Turn>, place: Point) {
  claim turns.size <= (old turns).size and turns == (old turns)[..turns.size]
  claim if turns.last() is some(last) { not are_together(last.at, place) }

  while turns.last() is some(last) and are_together(last.at, place) { _ = turns.pop() }
}

fn are_together(a: Point, b: Point) -> Bool {
  squared_distance(a, b) < merging_distance * merging_distance
}

fn cause_at(rope: Rope, point: Size) -> Cause? {
  if rope.clips.find_where(clip => clip.point == point) is some(position) {
    return if rope.clips[position].is_taut { :clip(position) } else { none }
  }

  gaps = rope.rigging.cliff.corners.map(corner => squared_distance(corner.at, rope.points[point]))
  :edge(try gaps.find(try gaps.min()))
}

pub fn Drag.total_degrees(self) -> F64 { @bends.sum(bend => bend.degrees) }
