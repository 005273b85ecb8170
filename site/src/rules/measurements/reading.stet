// Makes a route from measurements, just as they're given, or refuses them.
import ./mistake { Mistake }
import ./notes { BoltNote, CornerNote, Notes }
import ./tape
import ../cliff { Cliff, Corner, Station, first_flaw, max_x, max_y, min_x, stations_per_side }

import ../geometry { Point }
import ../kit { Kit }
import ../plan { Plan, max_belay_x }

// These are in millimeters. The limits are measured from the innermost corner.
pub const max_cliff_depth = max_x - min_x
pub const max_belay_depth = max_belay_x - min_x
const usual_belayer = 1_500

// This much of the sketch is left behind the innermost corner, to drag it into.
const usual_room = 2_400

// The route has this kit unless the text gives another.
pub fn read(text: Str, kit: Kit) -> Plan fails Mistake { route_from(Notes.read(text), kit) }

fn route_from(notes: Notes, kit: Kit) -> Plan fails Mistake {
  (inner, outer) = extent(notes.corners)
  belayer = notes.belayer?.out else usual_belayer
  if belayer - inner > max_belay_depth {
    fail Mistake { line: notes.belayer?.line, fault: :belayer_too_far }
  }

  spare_width = min(max_cliff_depth - (outer - inner), max_belay_depth - (belayer - inner))
  foot = min_x + min(usual_room, spare_width / 2) - inner

  // From anywhere behind the foot, the belayer steps back to the same place.
  var plan = Plan(cliff_from(notes.corners, foot), notes.kit else kit, max(foot + belayer, 0))
  for note in notes.bolts {
    station = station_for(note, plan.cliff)
    _ = plan.add_bolt_with(station, note.sling) catch refusal {
      if refusal != :none_spare { panic("there are more bolts than the notes allow") }
      fail Mistake { line: note.line, fault: :short_of(note.sling, plan.kit.count(note.sling)) }
    }
  }

  plan
}

// How far out from the foot the innermost and the outermost corners are, if they're within limits.
fn extent(corners: [CornerNote]) -> (Int, Int) fails Mistake {
  if corners.first() is some(foot) and (foot.height, foot.out) != (0, 0) {
    fail Mistake { line: foot.line, fault: :misplaced_foot }
  }

  if corners.size < 2 { fail Mistake { line: none, fault: :no_cliff } }
  var inner = 0, outer = 0
  for corner in corners {
    line = corner.line
    (inner, outer) = (min(inner, corner.out), max(outer, corner.out))
    if corner.height < 0 { fail Mistake { line, fault: :below_ground } }
    if corner.height > max_y { fail Mistake { line, fault: :too_high } }
    if outer - inner > max_cliff_depth { fail Mistake { line, fault: :too_deep } }
  }

  (inner, outer)
}

fn cliff_from(notes: [CornerNote], foot: Int) -> Cliff fails Mistake {
  corners = notes.map(note => Corner {
    at: Point { x: foot + note.out, y: note.height },
    is_sharp: note.is_sharp,
  })

  if Cliff.of(corners) is some(cliff) { return cliff }
  (index, flaw) = first_flaw(corners) else panic("a cliff within the limits has no flaw")
  fail Mistake { line: notes[index].line, fault: :unsound(flaw) }
}

fn station_for(note: BoltNote, cliff: Cliff) -> Station fails Mistake {
  (line, start) = (note.line, note.after * stations_per_side)
  if note.distance < 0 { fail Mistake { line, fault: :negative_distance } }
  if note.distance == 0 { return start }
  if start == cliff.anchor() { fail Mistake { line, fault: :past_anchor } }
  count = tape.stations_in(note.distance, cliff.squared_side_length(note.after))
    else fail Mistake { line, fault: :past_next_corner(cliff.side_length(note.after)) }
  start + count
}
