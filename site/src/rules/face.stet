// Where things are on the cliff: its bolts, the climber and the belayer.
import ./belayer { is_figure_clear }
import ./cliff { Cliff, Station, stations_per_side }
import ./geometry { Point, Segment, are_apart, segments }
import ./vector { Vector, between, distance, distance_to_line, nearest_share }

// A bolt's eye is up to this far off the rock. That's further than the rope has to stay, so an eye
// is still in the air once it has been rounded to a whole millimeter.
const standoff = 30.0

const harness_standoff = 350.0

// The harness is pulled in, and the belayer steps back, if they'd be this close to any rock.
const end_room = 40

const hand_height = 1_100

// The direction that leads straight out of the rock at each point of an outline.
pub fn outward_directions(outline: [Vector]) -> List<Vector> {
  List.filled_by(outline.size, i => {
    arriving = (outline[i] - outline[max(i - 1, 0)]).unit()
    leaving = (outline[min(i + 1, outline.size - 1)] - outline[i]).unit()
    (arriving + leaving).unit().turned_right()
  })
}

pub type Face {
  // These are the cliff's corners, each moved out by `standoff`.
  pub readonly corners: List<Vector>,
  pub readonly outward: List<Vector>,
  rock: List<Segment>,
}

pub fn Face.new(cliff: Cliff) -> Face {
  outline = cliff.outline()
  outward = outward_directions(outline.map(Vector.of))[1..=cliff.corners.size]
  corners =
    List.filled_by(outward.size, i => Vector.of(cliff.corners[i].at) + outward[i] * standoff)
  Face { corners, outward, rock: segments(outline) }
}

// The side that a station is on, and what share of the way along that it is.
fn Face.locate(self, station: Station) -> (Size, F64) {
  side = min(station / stations_per_side, @corners.size - 2)
  (side, min(F64(station - side * stations_per_side) / F64(stations_per_side), 1.0))
}

fn station_at(side: Size, share: F64) -> Station {
  side * stations_per_side
    + (share * F64(stations_per_side)).round().to_int_clamped(0, stations_per_side)
}

fn Face.side_length(self, side: Size) -> F64 { distance(@corners[side], @corners[side + 1]) }

pub fn Face.point_at(self, station: Station) -> Vector {
  (side, share) = @locate(station)
  between(@corners[side], @corners[side + 1], share)
}

// The direction out of the rock. It turns gradually over the last half meter before a corner.
pub fn Face.outward_at(self, station: Station) -> Vector {
  (side, share) = @locate(station)
  square = (@corners[side + 1] - @corners[side]).unit().turned_right()
  (corner, share_away) = if share < 0.5 { (side, share) } else { (side + 1, 1.0 - share) }
  between(@outward[corner], square, min(share_away / @turning_share(side), 1.0)).unit()
}

fn Face.turning_share(self, side: Size) -> F64 { min(500.0 / @side_length(side), 0.5) }

pub fn Face.nearest_station(self, target: Vector) -> Station {
  nearest_on_each_side = List.filled_by(@corners.size - 1, side => {
    station_at(side, nearest_share(@corners[side], @corners[side + 1], target))
  })

  nearest_on_each_side.min_by(station => distance(@point_at(station), target)) else 0
}

// How far it is from the foot to a station, following the face.
pub fn Face.distance_to(self, station: Station) -> F64 {
  (side, share) = @locate(station)
  vector.path_length(@corners[..=side]) + @side_length(side) * share
}

// The station that's this far from the foot, or the nearer end if there's none.
pub fn Face.station_after(self, length: F64) -> Station {
  var left = length, side = 0
  while side < @corners.size - 2 and left > @side_length(side) {
    left -= @side_length(side)
    side += 1
  }

  station_at(side, left / @side_length(side))
}

// Where the rope is tied to a climber at this station. They pull in closer where there's no room.
pub fn Face.harness_at(self, station: Station) -> Vector {
  @point_at(station) + @outward_at(station) * @standoff_at(station)
}

fn Face.standoff_at(self, station: Station) -> F64 {
  (hold, outward) = (@point_at(station), @outward_at(station))
  start = hold.rounded()
  for share in [1.0, 0.5, 0.25, 0.125] {
    harness = (hold + outward * (harness_standoff * share)).rounded()
    if @has_room_at(harness) and @is_clear(start, harness) { return harness_standoff * share }
  }

  0.0
}

// The stations from which the climber swings in or out by the next one, from the ground up.
// Everywhere else they move smoothly.
pub fn Face.swings(self) -> List<Station> {
  var swings = List<Station>(), station = 0, was = @standoff_at(0)
  for side in 0..@corners.size - 1 {
    near = @around(side)
    while station < (side + 1) * stations_per_side {
      station += if was == harness_standoff { near.stride_from(station) } else { 1 }
      now = near.standoff_at(station)
      if now != was { swings.push(station - 1) }
      was = now
    }
  }

  swings
}

// The same face, without the rock that's too high or low to matter to a climber on this side.
fn Face.around(self, side: Size) -> Face {
  (a, b) = (@corners[side].y, @corners[side + 1].y)
  reach = harness_standoff + F64(end_room + 1)
  rock = @rock.filter(it => {
    F64(max(it.from.y, it.to.y)) >= min(a, b) - reach
      and F64(min(it.from.y, it.to.y)) <= max(a, b) + reach
  })

  Face { ..self, rock }
}

// A climber who has room here still has it until they've gone this many stations along the side. To
// lose it, their harness has to near the rock, or a corner has to come between it and their hold.
fn Face.stride_from(self, station: Station) -> Int {
  (side, _) = @locate(station)
  hold = @point_at(station)
  harness = hold + @outward_at(station) * harness_standoff
  var spare = harness_standoff
  for piece in @rock {
    (from, to) = (Vector.of(piece.from), Vector.of(piece.to))
    spare = min(spare, distance_to_line(from, to, harness) - F64(end_room))
    spare = min(spare, distance_to_line(hold, harness, to))
  }

  // The harness goes along the side, and also round a corner, through about a right angle at most.
  speed = @side_length(side) + 2.5 * harness_standoff / @turning_share(side)
  left = stations_per_side - station % stations_per_side

  // A millimeter is kept back for rounding.
  ((spare - 1.0) / speed * F64(stations_per_side)).to_int_clamped(1, left)
}

// Where the rope leaves the belayer, who steps back from `wanted_x` until there's room to stand.
pub fn Face.belay_point(self, wanted_x: Int) -> Point {
  // No rope can be laid from within 20 mm of the rock.
  claim every side in @rock { not side.comes_within(40, result) }

  var hands = Point { x: max(wanted_x, @rock[0].to.x + 500), y: hand_height }

  // The first side is the ground, which their feet are on.
  while not (@has_room_at(hands)
      and @can_stand_at(hands.x)
      and is_figure_clear(hands, @rock[1..])) {
    hands.x += 100
  }

  hands
}

fn Face.can_stand_at(self, x: Int) -> Bool {
  [x - 300, x].all(edge => @is_clear(Point { x: edge, y: 1 }, Point { x: edge, y: 1_800 }))
}

fn Face.has_room_at(self, rope_end: Point) -> Bool {
  not @rock.any(side => side.comes_within(end_room, rope_end))
}

fn Face.is_clear(self, from: Point, to: Point) -> Bool {
  @rock.all(side => are_apart(side, Segment { from, to }))
}
