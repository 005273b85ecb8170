// The usual steps in which a leader is followed. The rope can lie on an edge partway through a
// stage and be off it by the end, as when the leader stands at the back of a ledge. So it's laid
// just before and just after each clip and each swing, and in small steps along each side.
import ./cliff { Cliff, Station, stations_per_side }
import ./crag { Crag }
import ./face { Face }
import ./plan { Plan }

// A step is this many millimeters, or there are `max_steps` of them on a very long face.
const usual_length = 200
const max_steps = 200

// Whether the leader may be moved from one station to the other without a look in between.
pub spec fn is_step(plan: Plan, low: Station, high: Station) -> Bool {
  low < high <= plan.cliff.anchor() and (high == low + 1 or is_plain_stretch(plan, low, high))
}

spec fn is_plain_stretch(plan: Plan, low: Station, high: Station) -> Bool {
  // Nothing is clipped on the way, the leader doesn't swing, and they pass no corner.
  every bolt in plan.bolts { not low <= bolt.station < high }
    and every swing in Face(plan.cliff).swings() { not low <= swing < high }
    and (high - 1) / 1000 == low / 1000
    // The stations in between span less than a quarter of the side, and no more than a step.
    and high - low <= 250
    and (high - low - 1) * plan.cliff.side_length(low / 1000) <= 1000 * step_length(plan.cliff)
}

pub proof fn parts_of_a_step_are_steps(plan: Plan, low: Station, middle: Station, high: Station) {
  require is_step(plan, low, high) and low < middle < high
  claim is_step(plan, low, middle) and is_step(plan, middle, high)
}

fn step_length(cliff: Cliff) -> Int {
  spec face_length = range_list(0, cliff.corners.size - 1).sum(side => cliff.side_length(side))
  claim result == max(200, face_length / 200)

  var length = 0
  for side in 0..cliff.corners.size - 1 { length += cliff.side_length(side) }
  max(usual_length, length / max_steps)
}

pub fn usual_stations(crag: Crag) -> List<Station> {
  claim result.size > 0 and result[0] == 0 and result[result.size - 1] == crag.plan.cliff.anchor()
  claim every i in 1..result.size { is_step(crag.plan, result[i - 1], result[i]) }

  (cliff, swings) = (crag.plan.cliff, crag.face.swings())
  (bolts, length) = (crag.plan.bolts.map(bolt => bolt.station), step_length(cliff))
  var stations: List<Station> = [0], here: Station = 0
  while here < cliff.anchor() {
    invariant stations.size > 0 and stations[0] == 0 and stations[stations.size - 1] == here
    invariant here <= cliff.anchor()
    invariant every i in 1..stations.size { is_step(crag.plan, stations[i - 1], stations[i]) }

    mark = next_mark(here, cliff.side_length(here / stations_per_side), length)
    next = cut_short(here, cut_short(here, mark, bolts), swings)
    prove is_step(crag.plan, here, next)
    stations.push(next)
    here = next
  }

  stations
}

// Each side is marked off in at least four equal parts.
fn next_mark(here: Station, side_length: Int, length: Int) -> Int {
  proved require side_length >= 0 and length > 0
  claim here < result <= here + 250 and (result - 1) / 1000 == here / 1000
  claim (result - here - 1) * side_length <= 1000 * length

  count = max(side_length.ceil_div(length), 4)
  offset = here % stations_per_side
  mark = ((offset + 1) * count).ceil_div(stations_per_side)
  here - offset + mark * stations_per_side / count
}

// Ends a step early if need be, so that the leader halts at each of the stops and just after it.
fn cut_short(here: Station, next: Int, stops: [Station]) -> Int {
  proved require here < next
  claim here < result <= next
  claim result == here + 1 or every stop in stops { not here <= stop < result }

  first = stops.filter(stop => here <= stop < next).min() else return next
  max(first, here + 1)
}
