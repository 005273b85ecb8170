// What can be picked up in the picture, and what dragging it does to the plan.
import ./rules/belayer
import ./rules/cliff { Station, stations_per_side }
import ./rules/crag { Crag }
import ./rules/plan { BoltId, Plan, Refusal }
import ./rules/vector { Vector, distance }

pub table Tool | title: Str {
  bolts        | "Place bolts"
  rock         | "Shape the rock"
}

pub type Piece = bolt(BoltId) | corner(Size) | belayer

pub table is_for(piece: Piece, tool: Tool) -> Bool {
  :bolt(_)   | :bolts => true
  :corner(_) | :rock  => true
  :belayer   | _      => true
  _          | _      => false
}

// A press picks up a piece, or makes a new one and picks that up.
pub type Target = piece(Piece) | new_bolt(Station) | new_corner(side: Size)

pub fn middle_of(crag: Crag, side: Size) -> Vector {
  crag.face.point_at(side * stations_per_side + stations_per_side / 2)
}

// The sides that are long enough on the screen to have a handle for a new corner.
pub fn roomy_sides(crag: Crag, pixel: F64) -> List<Size> {
  cliff = crag.plan.cliff
  var sides = List<Size>()
  for side in 0..cliff.corners.size - 1 {
    if F64(cliff.side_length(side)) >= 36.0 * pixel { sides.push(side) }
  }

  sides
}

// What a press at this place would get, if it may miss by `reach` pixels. `numbers` has the place
// of each bolt's number, and `pixel` is how many millimeters one pixel covers.
pub fn target_at(
  crag: Crag,
  numbers: [Vector],
  tool: Tool,
  place: Vector,
  pixel: F64,
  reach: F64,
) -> Target? {
  // On a long route, all of the belayer may be within reach of the rock, so the nearer one wins.
  from_hands = place - position(crag, :belayer)
  to_belayer = distance(from_hands, belayer.middle)
  limit = min(reach * pixel, to_belayer)

  nearest = handles(crag, numbers, tool, pixel).min_by(((_, at)) => distance(at, place))
  if nearest is some((target, at)) and distance(at, place) <= limit { return target }

  station = crag.face.nearest_station(place)
  is_on_face = distance(crag.face.point_at(station), place) <= limit
  if tool == :bolts and is_on_face { return :new_bolt(station) }

  is_on_belayer = belayer.is_in_box(from_hands) or to_belayer <= reach * pixel
  if is_on_belayer { :piece(:belayer) } else { none }
}

fn handles(crag: Crag, numbers: [Vector], tool: Tool, pixel: F64) -> List<(Target, Vector)> {
  var found = List<(Target, Vector)>()
  match tool {
    :bolts => for i, bolt in crag.plan.bolts {
      found.push((:piece(:bolt(bolt.id)), numbers[i]))
      found.push((:piece(:bolt(bolt.id)), crag.face.point_at(bolt.station)))
    }
    :rock => {
      for index, corner in crag.plan.cliff.corners {
        found.push((:piece(:corner(index)), Vector.of(corner.at)))
      }

      for side in roomy_sides(crag, pixel) {
        found.push((:new_corner(side), middle_of(crag, side)))
      }
    }
  }

  found
}

// Returns the piece that the target stands for, after adding it to the plan if it's new.
pub fn pick_up(edit plan: Plan, target: Target) -> Piece fails Refusal {
  match target {
    :piece(piece) => piece
    :new_bolt(station) => :bolt(plan.add_bolt(station))
    :new_corner(side) => {
      plan.split_side(side)
      :corner(side + 1)
    }
  }
}

pub fn exists(plan: Plan, piece: Piece) -> Bool {
  match piece {
    :bolt(id) => plan.position_of(id) is not none
    :corner(index) => index < plan.cliff.corners.size
    :belayer => true
  }
}

pub fn position(crag: Crag, piece: Piece) -> Vector {
  match piece {
    :bolt(id) => crag.face.point_at(station_of(crag.plan, id))
    :corner(index) => Vector.of(crag.plan.cliff.corners[index].at)
    :belayer => Vector.of(crag.belayer)
  }
}

pub fn station_of(plan: Plan, id: BoltId) -> Station {
  plan.bolts[plan.position_of(id) else panic("there's no such bolt")].station
}

// The plan with this piece as near to `to` as it can go.
pub fn moved(crag: Crag, piece: Piece, to: Vector) -> Plan fails Refusal {
  var plan = copy crag.plan
  match piece {
    :bolt(id) => plan.move_bolt(id, crag.face.nearest_station(to))
    :corner(index) => plan.move_corner(index, to.rounded())
    :belayer => plan.move_belayer(to.rounded().x)
  }

  plan
}

// The plan after one press of an arrow key. Up and right both take a bolt further along the route.
pub fn nudged(crag: Crag, piece: Piece, step: Vector) -> Plan fails Refusal {
  if piece == :belayer and step.x < 0.0 { return belayer_stepped_in(crag, -step.x) }
  :bolt(id) = piece else return moved(crag, piece, position(crag, piece) + step)
  var plan = copy crag.plan
  plan.move_bolt(
    id,
    crag.face.station_after(crag.face.distance_to(station_of(plan, id)) + step.x + step.y),
  )
  plan
}

// A belayer steps back from rock, so to get in past any they have to aim for its far side.
fn belayer_stepped_in(crag: Crag, length: F64) -> Plan {
  var plan = copy crag.plan
  from = crag.belayer.x
  for further in 0..from by 100 {
    wanted = from - length.to_int_clamped(0, from) - further
    if crag.face.belay_point(wanted).x < from {
      plan.move_belayer(wanted)
      break
    }
  }

  plan
}

// The middle of the longest stretch of face that has no bolt.
pub fn widest_gap(crag: Crag) -> Station {
  var marks = crag.plan.bolts.map(bolt => crag.face.distance_to(bolt.station))
  marks.insert(0, 0.0)
  marks.push(crag.face.distance_to(crag.plan.cliff.anchor()))
  gaps = List.filled_by(marks.size - 1, i => (marks[i], marks[i + 1]))
  (low, high) = gaps.max_by(((from, to)) => to - from) else panic("a face has at least one gap")
  crag.face.station_after((low + high) / 2.0)
}

// The id of the piece's handle in the picture.
pub fn handle_id(piece: Piece) -> HtmlName {
  match piece {
    :bolt(id) => "bolt-{id}"
    :corner(index) => "corner-{index}"
    :belayer => "belayer"
  }
}
