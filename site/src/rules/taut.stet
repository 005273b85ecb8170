// Pulls a rope taut: finds the shortest line from the belayer to the climber that stays in the air
// and comes within reach of each sling. It only proposes that line, and `Rope.checked` decides.
import ./air { Air }
import ./crowd { Leash, settle_together }
import ./geometry { Point }
import ./rope { Clip, Rigging, Rope }
import ./vector { Vector, along, between, distance, nearest_share, path_length }

const max_sweeps = 10

// Taut carabiners that are closer than this many millimeters hold each other back.
const crowding = 30.0

// The rope has settled once no carabiner moves further than this, in millimeters.
const tolerance = 1.0

// Slings are taken to be this much shorter than they are, so that rounding never stretches one.
const allowance = 6.0

// A sling that only just reaches the rope is slack, whichever way the last digit falls. Otherwise
// two like slings on one bolt would each be held taut by the other's carabiner.
const give = 0.01

// `pin` is where the carabiner is while its sling is taut, and none while it's slack. `neighbors`
// is where the rope was held on either side when that was worked out.
data Tether { eye: Vector, reach: F64, pin: Vector? = none, neighbors: (Vector, Vector)? = none }

// The shortest way from a bolt to a path. It meets the path on the piece after `path[piece]`.
data Tie { way: List<Vector>, piece: Size }

// Where the carabiners came to rest last time. One step higher on the same route, most of them
// haven't moved, so starting from here saves most of the work.
pub type Memory { tethers: List<Tether> }

pub fn Memory.new() -> Memory { Memory { tethers: [] } }

pub fn pull_taut(air: Air, take rigging: Rigging, edit memory: Memory) -> Rope? {
  claim if result is some(rope) { rope.rigging == old rigging }

  (belayer, climber) = (Vector.of(rigging.belayer), Vector.of(rigging.climber))
  edit tethers = memory.tethers
  tethers.truncate(rigging.hangers.size)
  for hanger in rigging.hangers[tethers.size..] {
    tethers.push(Tether {
      eye: Vector.of(hanger.eye),
      reach: F64(hanger.sling.reach()) - allowance,
    })
  }

  // One carabiner at a time is quick, and is enough unless they meet or would pass each other.
  if settle_in_turn(air, belayer, edit tethers, climber)
      and laid_rope(air, rigging, tethers) is some(rope) {
    return rope
  }

  leashes = tethers.map(tether => Leash { eye: tether.eye, reach: tether.reach })
  places = settle_together(air, belayer, leashes, climber)

  // If the slack ones can't then be hung, pinning them all keeps them in reach and in order.
  for spare in [tolerance, F64.infinity()] {
    try pin_at(air, belayer, edit tethers, climber, places, spare)
    if laid_rope(air, rigging, tethers) is some(rope) { return rope }
  }

  none
}

fn laid_rope(air: Air, rigging: Rigging, tethers: [Tether]) -> Rope? {
  claim if result is some(rope) { rope.rigging == rigging }

  (points, clips) = try thread(air, Vector.of(rigging.belayer), tethers, Vector.of(rigging.climber))
  Rope.checked(rigging, points, clips)
}

// Pins each carabiner at its place, if its sling has less than `spare` millimeters left there.
fn pin_at(
  air: Air,
  belayer: Vector,
  edit tethers: List<Tether>,
  climber: Vector,
  places: [Vector],
  spare: F64,
) -> ()? {
  for i, edit tether in tethers {
    is_taut = tether.reach - path_length(try air.path(tether.eye, places[i])) < spare
    tether.pin = if is_taut { places[i] } else { none }
  }

  // The next sweep leaves them there, unless the rope on either side has moved.
  var below = belayer
  for i in 0..tethers.size {
    tethers[i].neighbors = (below, next_pin(tethers[i + 1..], climber))
    below = tethers[i].pin else below
  }

  ()
}

// Sweeps until the rope has settled, and returns false if it won't this way.
fn settle_in_turn(air: Air, belayer: Vector, edit tethers: List<Tether>, climber: Vector) -> Bool {
  for _ in 0..max_sweeps {
    furthest = sweep(air, belayer, edit tethers, climber) else return false
    if furthest <= tolerance { return true }
  }

  false
}

// Lets each carabiner in turn find its place while the others hold still. Returns the furthest that
// any of them moved, or none if one has to move that's crowded by another.
fn sweep(air: Air, belayer: Vector, edit tethers: List<Tether>, climber: Vector) -> F64? {
  var below = belayer, furthest = 0.0
  for i in 0..tethers.size {
    above = next_pin(tethers[i + 1..], climber)
    if not tethers[i].is_settled(below, above) {
      if tethers[i].pin is some(pin) {
        if below != belayer and distance(pin, below) < crowding { return none }
        if above != climber and distance(pin, above) < crowding { return none }
      }

      settled = try settle(air, tethers[i], try air.path(below, above))
      furthest = max(furthest, movement(tethers[i].pin, settled.pin))
      tethers[i] = Tether { ..settled, neighbors: (below, above) }
    }

    below = tethers[i].pin else below
  }

  furthest
}

fn Tether.is_settled(self, below: Vector, above: Vector) -> Bool {
  (was_below, was_above) = @neighbors else return false
  distance(was_below, below) <= tolerance and distance(was_above, above) <= tolerance
}

fn movement(was: Vector?, now: Vector?) -> F64 {
  match (was, now) {
    (some(from), some(to)) => distance(from, to)
    (none, none) => 0.0
    else => F64.infinity()
  }
}

fn next_pin(tethers: [Tether], climber: Vector) -> Vector {
  tethers.first_where(tether => tether.pin is not none)?.pin else climber
}

// `free_line` is how the rope would run without this sling. If that's out of its reach, the sling
// goes taut and drags the rope aside.
fn settle(air: Air, tether: Tether, free_line: [Vector]) -> Tether? {
  way = (try shortest_tie(air, tether.eye, free_line)).way
  if path_length(way) <= tether.reach + give { return Tether { ..tether, pin: none } }
  Tether { ..tether, pin: try balanced_pin(air, tether, free_line) }
}

// A carabiner slides along the rope until its sling splits the bend in half. This aims the sling at
// one place after another on the free line, and closes in on the one where that's so.
fn balanced_pin(air: Air, tether: Tether, free_line: [Vector]) -> Vector? {
  (start, end) = (free_line[0], free_line[free_line.size - 1])
  var low = 0.0, high = path_length(free_line)
  loop {
    middle = (low + high) / 2.0
    way = try air.path(tether.eye, along(free_line, middle))
    pin = along(way, tether.reach)
    if high - low <= tolerance { return pin }

    down = ((try air.path(pin, start))[1] - pin).unit()
    up = ((try air.path(pin, end))[1] - pin).unit()
    aim = pin - along(way, tether.reach - 1.0)
    if aim.dot(up) > aim.dot(down) { high = middle } else { low = middle }
  }
}

fn shortest_tie(air: Air, eye: Vector, path: [Vector]) -> Tie? {
  var ties = List<Tie>()
  for piece in 0..path.size - 1 {
    (from, to) = (path[piece], path[piece + 1])
    var way = try air.path(eye, between(from, to, nearest_share(from, to, eye)))

    // A sling that lies over an edge swings from that edge, and not from its bolt.
    if way.size > 2 {
      way = try air.path(eye, between(from, to, nearest_share(from, to, way[way.size - 2])))
    }

    ties.push(Tie { way, piece })
  }

  ties.min_by(tie => path_length(tie.way))
}

// Lays the rope from pin to pin, and hangs the slack slings on it.
fn thread(
  air: Air,
  belayer: Vector,
  tethers: [Tether],
  climber: Vector,
) -> (List<Point>, List<Clip>)? {
  var laid: List<Vector> = [belayer], clipped = List<Size>()
  for end in 0..=tethers.size {
    pin = if end < tethers.size { tethers[end].pin else continue } else { climber }
    line = try air.path(laid[laid.size - 1], pin)
    var next = 1
    for length in try hanging_lengths(air, tethers[clipped.size..end], line) {
      while next < line.size - 1 and path_length(line[..=next]) < length {
        laid.push(line[next])
        next += 1
      }

      clipped.push(laid.size)
      laid.push(along(line, length))
    }

    laid.extend(line[next..])
    clipped.push(laid.size - 1)
  }

  var clips = List<Clip>()
  for i, tether in tethers {
    sling = rounded(try air.path(tether.eye, laid[clipped[i]]))
    clips.push(Clip { point: clipped[i], sling, is_taut: tether.pin is not none })
  }

  (rounded(laid), clips)
}

// How far along the line each slack carabiner hangs. That's where the line passes closest, unless
// they'd be out of order. Then one is pushed up as far as it reaches, and pushes the others down.
fn hanging_lengths(air: Air, slack: [Tether], line: [Vector]) -> List<F64>? {
  var lengths = List<F64>()
  for tether in slack {
    Tie { way, piece } = try shortest_tie(air, tether.eye, line)
    closest = path_length(line[..=piece]) + distance(line[piece], way[way.size - 1])
    length = try furthest_in_reach(air, tether, line, closest, lengths.last() else 0.0)
    for edit earlier in lengths { earlier = min(earlier, length) }
    lengths.push(length)
  }

  lengths
}

// How far a slack carabiner can be pushed along the line, from one length toward another.
fn furthest_in_reach(air: Air, tether: Tether, line: [Vector], from: F64, to: F64) -> F64? {
  var low = from, high = to, tried = to
  while high - low > tolerance {
    is_in_reach = path_length(try air.path(tether.eye, along(line, tried))) <= tether.reach
    if is_in_reach { low = tried } else { high = tried }
    tried = (low + high) / 2.0
  }

  low
}

fn rounded(path: [Vector]) -> List<Point> { path.map(place => place.rounded()) }
