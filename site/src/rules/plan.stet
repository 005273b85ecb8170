// Everything that a person chooses: the rock, the bolts, their slings and where the belayer stands.
import json { Json }
import ./cliff { Cliff, Station, max_corners, stations_per_side }
import ./geometry { Point }
import ./kit { Count, Kit, Sling }

pub const max_bolts = 24
pub const max_belay_x = 22_600

pub type BoltId = Int where 0 <= it < max_bolts
pub type BelayX = Int where 0 <= it <= max_belay_x

// A bolt keeps its id when it's dragged past another. The number that people see is its position.
pub data Bolt is Json { key id: BoltId, station: Station, sling: Sling }

pub type Refusal =
  | unsound_rock
  | too_many_corners
  | too_many_bolts
  | none_spare
  | sling_in_use
  | no_such_bolt

pub type Plan {
  pub readonly cliff: Cliff,
  pub readonly bolts: List<Bolt>,
  pub readonly kit: Kit,
  pub readonly belay_x: BelayX,
}
  // Every sling on a bolt is a whole one from the kit, and none is in two places.
  claim every sling in Sling.all {
    @bolts.count(bolt => bolt.sling == sling) <= @kit.count(sling)
  }
  // The bolts are on the face, in the order that the climber reaches them.
  claim every bolt in @bolts { bolt.station <= @cliff.anchor() }
  claim every i in 1..@bolts.size { @bolts[i - 1].station <= @bolts[i].station }
  claim every id in 0..max_bolts { @bolts.count(bolt => bolt.id == id) <= 1 }

pub Plan is Json

pub fn Plan.new(take cliff: Cliff, kit: Kit, belay_x: BelayX) -> Plan {
  Plan { cliff, bolts: [], kit, belay_x }
}

pub fn Plan.in_use(self, sling: Sling) -> Size { @bolts.count(bolt => bolt.sling == sling) }
pub fn Plan.spare(self, sling: Sling) -> Int { @kit.count(sling) - @in_use(sling) }
pub fn Plan.position_of(self, id: BoltId) -> Size? { @bolts.find_where(bolt => bolt.id == id) }

fn Plan.unused_id(self) -> BoltId? {
  for id in 0..max_bolts {
    if @bolts.count(bolt => bolt.id == id) == 0 { return id }
  }

  none
}

// The new bolt gets the shortest sling that's spare.
pub fn Plan.add_bolt(edit self, station: Station) -> BoltId {
  @add_bolt_with(station, Sling.all.first_where(sling => @spare(sling) > 0) else :cm18)
}

// It comes after any bolts that are already at its station.
pub fn Plan.add_bolt_with(edit self, station: Station, sling: Sling) -> BoltId {
  claim @cliff == old @cliff and @kit == old @kit and @belay_x == old @belay_x
  claim if succeeds {
    is_permutation(
      @bolts,
      old @bolts + [Bolt { id: result, station: min(station, @cliff.anchor()), sling }],
    )
  }

  id = @unused_id() else fail Refusal.too_many_bolts
  if @spare(sling) <= 0 { fail Refusal.none_spare }
  @bolts.push(Bolt { id, station: min(station, @cliff.anchor()), sling })
  @bolts.sort_by(bolt => bolt.station)
  id
}

pub fn Plan.move_bolt(edit self, id: BoltId, station: Station) {
  position = @position_of(id) else fail Refusal.no_such_bolt
  @bolts[position].station = min(station, @cliff.anchor())
  @bolts.sort_by(bolt => bolt.station)
}

pub fn Plan.remove_bolt(edit self, id: BoltId) {
  position = @position_of(id) else fail Refusal.no_such_bolt
  _ = @bolts.remove(position)
}

// Whether the two plans differ in nothing but which sling is on which bolt.
pub fn Plan.is_same_route(self, other: Plan) -> Bool {
  @cliff == other.cliff
    and @kit == other.kit
    and @belay_x == other.belay_x
    and @bolts.size == other.bolts.size
    and every i, bolt in @bolts {
      bolt.id == other.bolts[i].id and bolt.station == other.bolts[i].station
    }
}

pub fn Plan.set_sling(edit self, position: Size, sling: Sling) {
  claim @is_same_route(old self)

  bolt = @bolts.get(position) else fail Refusal.no_such_bolt
  if bolt.sling != sling and @spare(sling) <= 0 { fail Refusal.none_spare }
  @bolts[position].sling = sling
}

pub fn Plan.swap_slings(edit self, first: Size, second: Size) {
  claim @is_same_route(old self)

  if max(first, second) >= @bolts.size { fail Refusal.no_such_bolt }
  (a, b) = (@bolts[first].sling, @bolts[second].sling)
  @bolts[first].sling = b
  @bolts[second].sling = a
}

pub fn Plan.set_kit_count(edit self, sling: Sling, count: Count) {
  if count < @in_use(sling) { fail Refusal.sling_in_use }
  @kit = @kit.with_count(sling, count)
}

pub fn Plan.move_belayer(edit self, x: Int) { @belay_x = x.clamp(0, max_belay_x) }

pub fn Plan.move_corner(edit self, index: Size, to: Point) {
  @cliff = @cliff.with_corner_at(index, to) else fail Refusal.unsound_rock
}

pub fn Plan.set_sharp(edit self, index: Size, is_sharp: Bool) {
  @cliff = @cliff.with_sharpness(index, is_sharp) else fail Refusal.unsound_rock
}

// Adds a corner in the middle of a side. The bolts stay where they are.
pub fn Plan.split_side(edit self, side: Size) {
  if @cliff.corners.size == max_corners { fail Refusal.too_many_corners }
  cliff = @cliff.with_corner_after(side) else fail Refusal.unsound_rock
  start = side * stations_per_side
  @reshape(cliff, station => station + (station - start).clamp(0, stations_per_side))
}

// The bolts on the corner's two sides move to the one side that takes their place.
pub fn Plan.remove_corner(edit self, index: Size) {
  cliff = @cliff.without_corner(index) else fail Refusal.unsound_rock
  (below, above) = (@cliff.side_length(index - 1), @cliff.side_length(index))
  start = (index - 1) * stations_per_side
  @reshape(cliff, station => {
    on_lower = (station - start).clamp(0, stations_per_side)
    on_upper = (station - start - stations_per_side).clamp(0, stations_per_side)
    station - on_lower - on_upper + (on_lower * below + on_upper * above) / (below + above)
  })
}

fn Plan.reshape(edit self, take cliff: Cliff, new_station: fn(Station) -> Int) {
  var bolts =
    @bolts.map(bolt => Bolt { ..bolt, station: new_station(bolt.station).clamp(0, cliff.anchor()) })
  bolts.sort_by(bolt => bolt.station)
  (@cliff, @bolts) = (cliff, bolts)
}
