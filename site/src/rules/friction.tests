import math { tau }
import ./climb { Pose }
import ./fixtures { climb_of, plan_of, random_plan, roof, rope_meters }
import ./geometry { Segment }
import ./rope { Clip, Hanger, Rigging }

fn at(x: Int, y: Int) -> Point { Point { x, y } }

// Each clip is given as which of the points it's at, and whether it's taut.
fn drag_along(points: [Point], clipped: [(Size, Bool)]) -> Drag {
  rigging = Rigging {
    cliff: plan_of(roof, []).cliff,
    belayer: points[0],
    hangers: clipped.map(((point, _)) => Hanger { eye: points[point], sling: :cm18 }),
    climber: points[points.size - 1],
  }

  clips = clipped.map(((point, is_taut)) => Clip { point, sling: [points[point]], is_taut })
  Drag.of(Rope.checked(rigging, points, clips) else panic("the rope was refused"))
}

test "a straight rope drags only by its weight and the belay" {
  drag = drag_along([at(6000, 1000), at(6000, 4000), at(6000, 11_000)], [(1, false)])
  expect drag.bends.is_empty() and drag.grams == 500 + 600 and rope_meters(drag) == 10.0
}

// (500 + 60 × 2.98) × e^(0.2 × π/2) × e^(0.55 × π/2) + 60 × 4 is 2445.
test "friction compounds, and rock has more of it than a carabiner" {
  drag = drag_along([at(2200, 1000), at(2200, 3980), at(5020, 3980), at(5020, 7980)], [(1, true)])
  expect drag.bends.map(bend => bend.cause) == [:clip(0), :edge(2)]
  expect drag.bends.map(bend => bend.factor.to_fixed(3)) == ["1.369", "2.372"]
  expect drag.total_degrees().is_near(180.0, 0.001)
  expect drag.grams == 2445 and drag.frictionless_grams == 919
}

test "a bend to the left costs as much as one to the right" {
  left = drag_along([at(7000, 1000), at(7000, 2000), at(6000, 3000)], [(1, true)])
  right = drag_along([at(7000, 1000), at(7000, 2000), at(8000, 3000)], [(1, true)])
  expect left.grams == 715 and right.grams == 715
}

test "two carabiners that touch make one bend" {
  points = [at(7000, 1000), at(7000, 2000), at(6999, 1999), at(8000, 3000)]
  expect drag_along(points, [(1, true), (2, true)]).grams == 715
}

test "a long drop can't make the pull negative" {
  expect drag_along([at(7000, 15_000), at(7000, 1000)], []).grams == 0
}

// The pull falls by 60 g for the meter that the rope comes down.
test "a carabiner that's right at the leader or the belayer isn't a bend" {
  (belayer, leader) = (at(8000, 3000), at(7000, 2000))
  carabiner = each(leader, at(6999, 1999), belayer, at(8001, 3001))
  drag = drag_along([belayer, carabiner, leader], [(1, true)])
  expect drag.bends.is_empty() and drag.grams == 440
}

// 560 × e^(0.2 × π/2) × e^(0.2 × π) is 1437.
test "a bend still counts if the leader has come back to it" {
  points = [at(7000, 1000), at(7000, 2000), at(8000, 2000), at(7000, 2000)]
  expect drag_along(points, [(1, true), (2, true)]).grams == 1437
}

// (500 + 60) × e^(0.55 × π/2) is 1329.
test "a carabiner that touches the rock makes one bend with it, on the rock" {
  points = [at(7000, 1000), at(7000, 2000), at(7000, 2000), at(8000, 2000)]
  expect drag_along(points, [(each(1, 2), true)]).grams == 1329
}

// A place where the rope might bend, and the friction there.
data Contact { at: Point, friction: F64 }

// This is README.md's rule, and shares no code or figure with `Drag.of`.
fn plain_grams(contacts: [Contact]) -> F64 {
  var places: List<Contact> = [contacts[0]]
  for i, contact in contacts {
    is_leader = i == contacts.size - 1
    while (is_leader or contact.friction > 0.2)
        and places.size > 1
        and is_within_15_mm(places[places.size - 1].at, contact.at) {
      _ = places.pop()
    }

    if is_leader or not is_within_15_mm(places[places.size - 1].at, contact.at) {
      places.push(contact)
    }
  }

  var grams = 500.0
  for i in 1..places.size {
    grams = max(grams + 0.06 * F64(places[i].at.y - places[i - 1].at.y), 0.0)
    if i == places.size - 1 { break }
    turn = (heading(places[i].at, places[i + 1].at) - heading(places[i - 1].at, places[i].at)).abs()
    grams *= (places[i].friction * min(turn, tau - turn)).exp()
  }

  grams
}

fn is_within_15_mm(a: Point, b: Point) -> Bool { F64(a.x - b.x).hypot(F64(a.y - b.y)) < 15.0 }
fn heading(from: Point, to: Point) -> F64 { F64(to.y - from.y).atan2(F64(to.x - from.x)) }

// The grid is small, so a rope often stays where it is, runs straight on or doubles back.
type Line = Int where 0 <= it < 4
data Knot { column: Line, row: Line, is_clip: Bool }
type Knots = List<Knot> where 2 <= it.size <= 12

test "the drag is that of a plain model, for any line" (knots: Knots) {
  points = knots.map(knot => at(7000 + 700 * knot.column, 1000 + 4000 * knot.row))
  var contacts = List<Contact>(), clipped = List<(Size, Bool)>()
  for i, knot in knots {
    contacts.push(Contact { at: points[i], friction: if knot.is_clip { 0.2 } else { 0.55 } })
    if knot.is_clip { clipped.push((i, true)) }
  }

  drag = drag_along(points, clipped)
  expect F64(drag.grams).is_near(plain_grams(contacts), 0.51)
  expect drag.grams >= drag.frictionless_grams
  expect drag.frictionless_grams
    == plain_grams(contacts.map(it => Contact { ..it, friction: 0.0 })).round().to_int_clamped()
}

// The points at which the rope is said to bend, which are all but its slack carabiners. Each of
// those has to lie on the straight run between two of them, or the drag would leave out a bend.
fn held_points(rope: Rope) -> List<Contact> {
  var contacts = List<Contact>(), slack = List<Point>()
  for i, point in rope.points {
    clip = rope.clips.first_where(it => it.point == i)
    if clip?.is_taut == false {
      slack.push(point)
      continue
    }

    for carabiner in slack {
      expect Segment { from: contacts[contacts.size - 1].at, to: point }.comes_within(2, carabiner)
    }

    slack.clear()
    contacts.push(Contact { at: point, friction: if clip is none { 0.55 } else { 0.2 } })
  }

  contacts
}

fn expect_plain_drag(pose: Pose) {
  (rope, drag) = (pose.rope, pose.drag)
  expect F64(drag.grams).is_near(plain_grams(held_points(rope)), 0.51)
  for bend in drag.bends {
    expect match bend.cause {
      :clip(position) => bend.at == rope.points[rope.clips[position].point]
      :edge(index) => squared_distance(bend.at, rope.rigging.cliff.corners[index].at) <= 21 * 21
    }
  }
}

test "every rope of a climb has the model's drag, and its bends have the right names" (seed: u16) {
  for pose in climb_of(random_plan(seed, most_bolts: 16)).poses { expect_plain_drag(pose) }
}
