// Pulls a rope taut: finds the shortest line from the belayer to the climber that stays in the air
// and comes within reach of each sling. It only proposes that line, and `Rope.checked` decides.
import ./air { Air }
import ./geometry { Point }
import ./rope { Clip, Rigging, Rope }
import ./vector { Vector, along, between, distance, nearest_share, path_length }

const max_sweeps = 40

// The rope has settled once no carabiner moves further than this, in millimeters.
const tolerance = 1.0

// Slings are taken to be this much shorter than they are, so that rounding never stretches one.
const allowance = 6.0

// A sling that only just reaches the rope is slack, whichever way the last digit falls. Otherwise
// two like slings on one bolt would each be held taut by the other's carabiner.
const give = 0.01

// `pin` is where the carabiner is while its sling is taut, and none while it's slack. `neighbors`
// is where the rope was held on either side when that was worked out.
data Tether { eye: Vector, reach: F64, pin: Vector? = none, neighbors: (Vector, Vector)? = none }

// The shortest way from a bolt to a path. It meets the path on the piece after `path[piece]`.
data Tie { way: List<Vector>, piece: Size }

// Where the carabiners came to rest last time. One step higher on the same route, most of them
// haven't moved, so starting from here saves most of the work.
pub type Memory { tethers: List<Tether> }

pub fn Memory.new() -> Memory { Memory { tethers: [] } }

pub fn pull_taut(air: Air, take rigging: Rigging, edit memory: Memory) -> Rope? {
  claim if result is some(rope) { rope.rigging == old rigging }

  (belayer, climber) = (Vector.of(rigging.belayer), Vector.of(rigging.climber))
  edit tethers = memory.tethers
  tethers.truncate(if are_crowded(tethers) { 0 } else { rigging.hangers.size })
  for hanger in rigging.hangers[tethers.size..] {
    tethers.push(Tether {
      eye: Vector.of(hanger.eye),
      reach: F64(hanger.sling.reach()) - allowance,
    })
  }

  try relax(air, belayer, edit tethers, climber, :released)
  (points, clips) = try thread(air, belayer, tethers, climber)
  if Rope.checked(rigging, points, clips) is some(rope) { return rope }

  // Two slack slings can each reach the rope, but only in the wrong order. With every carabiner
  // pinned, the order can't be lost.
  for edit tether in tethers { tether.neighbors = none }
  try relax(air, belayer, edit tethers, climber, :pinned)
  (pinned_points, pinned_clips) = try thread(air, belayer, tethers, climber)
  tethers.clear()
  Rope.checked(rigging, pinned_points, pinned_clips)
}

// What becomes of a carabiner that the rope could run straight through.
type Slack = released | pinned

// Sweeps until the rope has settled. It's none if there was no way through the air.
//
// Two carabiners that meet can take turns to go slack and jump past each other for ever. So each
// sweep allows a shorter step than the last, and they close in on the place between.
fn relax(
  air: Air,
  belayer: Vector,
  edit tethers: List<Tether>,
  climber: Vector,
  slack: Slack,
) -> ()? {
  var longest_step = 2000.0
  for _ in 0..max_sweeps {
    if try sweep(air, belayer, edit tethers, climber, slack, longest_step) <= tolerance { break }
    longest_step *= 0.8
  }

  ()
}

// Carabiners that have met hold each other in place, even once the rope would rather they parted.
// So they're no place to start from.
fn are_crowded(tethers: [Tether]) -> Bool {
  pins = tethers.filter_map(tether => tether.pin)
  any i in 1..pins.size { distance(pins[i - 1], pins[i]) < 100.0 }
}

// Lets each carabiner in turn find its place while the others hold still. Returns the furthest that
// any of them moved.
fn sweep(
  air: Air,
  belayer: Vector,
  edit tethers: List<Tether>,
  climber: Vector,
  slack: Slack,
  longest_step: F64,
) -> F64? {
  var below = belayer, furthest = 0.0
  for i in 0..tethers.size {
    above = next_pin(tethers[i + 1..], climber)
    if not tethers[i].is_settled(below, above) {
      settled = try settle(air, tethers[i], try air.path(below, above), slack)
      furthest = max(furthest, movement(tethers[i].pin, settled.pin))
      tethers[i] = part_way(air, tethers[i], settled, longest_step)
        else Tether { ..settled, neighbors: (below, above) }
    }

    below = tethers[i].pin else below
  }

  furthest
}

// The tether after one step toward where it would settle. It's none if it can go the whole way.
fn part_way(air: Air, tether: Tether, settled: Tether, longest_step: F64) -> Tether? {
  (from, to) = (try tether.pin, try settled.pin)
  if distance(from, to) <= longest_step { return none }
  way = try air.path(tether.eye, along([from, to], longest_step))
  Tether { ..tether, pin: along(way, tether.reach), neighbors: none }
}

fn Tether.is_settled(self, below: Vector, above: Vector) -> Bool {
  (was_below, was_above) = @neighbors else return false
  distance(was_below, below) <= tolerance and distance(was_above, above) <= tolerance
}

fn movement(was: Vector?, now: Vector?) -> F64 {
  match (was, now) {
    (some(from), some(to)) => distance(from, to)
    (none, none) => 0.0
    else => F64.infinity()
  }
}

fn next_pin(tethers: [Tether], climber: Vector) -> Vector {
  tethers.first_where(tether => tether.pin is not none)?.pin else climber
}

// `free_line` is how the rope would run without this sling. If that's out of its reach, the sling
// goes taut and drags the rope aside.
fn settle(air: Air, tether: Tether, free_line: [Vector], slack: Slack) -> Tether? {
  way = (try shortest_tie(air, tether.eye, free_line)).way
  if path_length(way) > tether.reach + give {
    return Tether { ..tether, pin: try balanced_pin(air, tether, free_line) }
  }

  Tether { ..tether, pin: if slack == :pinned { way.last() } else { none } }
}

// A carabiner slides along the rope until its sling splits the bend in half. This aims the sling at
// one place after another on the free line, and closes in on the one where that's so.
fn balanced_pin(air: Air, tether: Tether, free_line: [Vector]) -> Vector? {
  (start, end) = (free_line[0], free_line[free_line.size - 1])
  var low = 0.0, high = path_length(free_line)
  loop {
    middle = (low + high) / 2.0
    way = try air.path(tether.eye, along(free_line, middle))
    pin = along(way, tether.reach)
    if high - low <= tolerance { return pin }

    down = ((try air.path(pin, start))[1] - pin).unit()
    up = ((try air.path(pin, end))[1] - pin).unit()
    aim = pin - along(way, tether.reach - 1.0)
    if aim.dot(up) > aim.dot(down) { high = middle } else { low = middle }
  }
}

fn shortest_tie(air: Air, eye: Vector, path: [Vector]) -> Tie? {
  var ties = List<Tie>()
  for piece in 0..path.size - 1 {
    (from, to) = (path[piece], path[piece + 1])
    var way = try air.path(eye, between(from, to, nearest_share(from, to, eye)))

    // A sling that lies over an edge swings from that edge, and not from its bolt.
    if way.size > 2 {
      way = try air.path(eye, between(from, to, nearest_share(from, to, way[way.size - 2])))
    }

    ties.push(Tie { way, piece })
  }

  ties.min_by(tie => path_length(tie.way))
}

// Lays the rope from pin to pin, and hangs each slack sling on it where it passes closest.
fn thread(
  air: Air,
  belayer: Vector,
  tethers: [Tether],
  climber: Vector,
) -> (List<Point>, List<Clip>)? {
  var laid: List<Vector> = [belayer], clips = List<Clip>()
  var ahead = try air.path(belayer, next_pin(tethers, climber))
  for i, tether in tethers {
    var sling = List<Vector>()
    if tether.pin is some(pin) {
      sling = try air.path(tether.eye, pin)
      laid.extend(ahead[1..])
      ahead = try air.path(pin, next_pin(tethers[i + 1..], climber))
    } else {
      Tie { way, piece } = try shortest_tie(air, tether.eye, ahead)
      carabiner = way[way.size - 1]
      laid.extend(ahead[1..=piece])
      laid.push(carabiner)
      ahead.remove_range(0, piece)
      (ahead[0], sling) = (carabiner, way)
    }

    clips.push(Clip {
      point: laid.size - 1,
      sling: rounded(sling),
      is_taut: tether.pin is not none,
    })
  }

  laid.extend(ahead[1..])
  (rounded(laid), clips)
}

fn rounded(path: [Vector]) -> List<Point> { path.map(place => place.rounded()) }
