// Makes a route from measurements, just as they're given, or refuses them.
import ./mistake { Mistake }
import ./notes { BoltNote, CornerNote, Notes }
import ./tape
import ../cliff { Cliff, Corner, Station, first_flaw, max_x, max_y, min_x, stations_per_side }

import ../geometry { Point }
import ../kit { Kit }
import ../plan { Plan, max_belay_x }

// These are in millimeters. The limits are measured from the innermost corner.
pub const max_cliff_depth = max_x - min_x
pub const max_belay_depth = max_belay_x - min_x
const usual_belayer = 1_500

// This much of the sketch is left behind the innermost corner, to drag it into.
const usual_room = 2_400

// The route has this kit unless the text gives another.
pub fn read(text: Str, kit: Kit) -> Plan fails Mistake { route_from(Notes.read(text), kit) }

fn route_from(notes: Notes, kit: Kit) -> Plan fails Mistake {
  // Nothing is trimmed or mended to make it fit.
  claim if succeeds { has_corners(result.cliff, notes.corners) }
  claim if succeeds {
    result.bolts.size == notes.bolts.size and every note in notes.bolts { has_bolt(result, note) }
  }

  claim if succeeds { result.kit == (notes.kit else kit) }
  claim if succeeds {
    result.belay_x == max(result.cliff.corners[0].at.x + (notes.belayer?.out else 1_500), 0)
  }

  (inner, outer) = extent(notes.corners)
  belayer = notes.belayer?.out else usual_belayer
  if belayer - inner > max_belay_depth {
    fail Mistake { line: notes.belayer?.line, fault: :belayer_too_far }
  }

  spare_width = min(max_cliff_depth - (outer - inner), max_belay_depth - (belayer - inner))
  foot = min_x + min(usual_room, spare_width / 2) - inner

  // From anywhere behind the foot, the belayer steps back to the same place.
  var plan = Plan(cliff_from(notes.corners, foot), notes.kit else kit, max(foot + belayer, 0))
  for done, note in notes.bolts {
    invariant plan.bolts.size == done
      and every earlier in notes.bolts[..done] { has_bolt(plan, earlier) }

    station = station_for(note, plan.cliff)
    _ = plan.add_bolt_with(station, note.sling) catch refusal {
      if refusal != :none_spare { panic("there are more bolts than the notes allow") }
      fail Mistake { line: note.line, fault: :short_of(note.sling, plan.kit.count(note.sling)) }
    }
  }

  plan
}

spec fn has_corners(cliff: Cliff, notes: [CornerNote]) -> Bool {
  cliff.corners.size == notes.size and every i, corner in cliff.corners {
    corner.at.y == notes[i].height
      and corner.at.x - cliff.corners[0].at.x == notes[i].out
      and corner.is_sharp == notes[i].is_sharp
  }
}

spec fn has_bolt(plan: Plan, note: BoltNote) -> Bool {
  any bolt in plan.bolts {
    bolt.sling == note.sling and is_station_of(bolt.station, note, plan.cliff)
  }
}

// It's the nearest station, and the distance doesn't pass the next corner.
spec fn is_station_of(station: Int, note: BoltNote, cliff: Cliff) -> Bool {
  count = station - 1_000 * note.after
  if note.distance == 0 { return count == 0 }
  if note.distance < 0 or note.after + 1 >= cliff.corners.size { return false }
  side = cliff.squared_side_length(note.after)
  note.distance * note.distance <= 1_000_000 * side
    and 0 <= count <= 1_000
    and tape.is_nearest(count, note.distance, side)
}

// How far out from the foot the innermost and the outermost corners are, if they're within limits.
fn extent(corners: [CornerNote]) -> (Int, Int) fails Mistake {
  if corners.first() is some(foot) and (foot.height, foot.out) != (0, 0) {
    fail Mistake { line: foot.line, fault: :misplaced_foot }
  }

  if corners.size < 2 { fail Mistake { line: none, fault: :no_cliff } }
  var inner = 0, outer = 0
  for corner in corners {
    line = corner.line
    (inner, outer) = (min(inner, corner.out), max(outer, corner.out))
    if corner.height < 0 { fail Mistake { line, fault: :below_ground } }
    if corner.height > max_y { fail Mistake { line, fault: :too_high } }
    if outer - inner > max_cliff_depth { fail Mistake { line, fault: :too_deep } }
  }

  (inner, outer)
}

fn cliff_from(notes: [CornerNote], foot: Int) -> Cliff fails Mistake {
  corners = notes.map(note => Corner {
    at: Point { x: foot + note.out, y: note.height },
    is_sharp: note.is_sharp,
  })

  if Cliff.of(corners) is some(cliff) { return cliff }
  (index, flaw) = first_flaw(corners) else panic("a cliff within the limits has no flaw")
  fail Mistake { line: notes[index].line, fault: :unsound(flaw) }
}

fn station_for(note: BoltNote, cliff: Cliff) -> Station fails Mistake {
  require note.after < cliff.corners.size
  claim if succeeds {
    result <= cliff.anchor() and is_station_of(result, note, cliff)
  }

  (line, start) = (note.line, note.after * stations_per_side)
  if note.distance < 0 { fail Mistake { line, fault: :negative_distance } }
  if note.distance == 0 { return start }
  if start == cliff.anchor() { fail Mistake { line, fault: :past_anchor } }
  count = tape.stations_in(note.distance, cliff.squared_side_length(note.after))
    else fail Mistake { line, fault: :past_next_corner(cliff.side_length(note.after)) }
  start + count
}
