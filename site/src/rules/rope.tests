import ./fixtures { plan_of, random_plan, roof }
import ./vector { Vector }

const belayer = Point { x: 3000, y: 1100 }
const climber = Point { x: 5400, y: 7000 }
const lip = Point { x: 5020, y: 3980 }
const low_eye = Point { x: 2020, y: 2000 }
const high_eye = Point { x: 2020, y: 3000 }
const low_clip = Point { x: 2620, y: 2000 }
const high_clip = Point { x: 2620, y: 3000 }

fn rigging(sling: Sling = :cm60) -> Rigging {
  hangers: List<Hanger> = [Hanger { eye: low_eye, sling }, Hanger { eye: high_eye, sling }]
  Rigging { cliff: plan_of(roof, []).cliff, belayer, hangers, climber }
}

fn clips(low_point: Size = 1, high_point: Size = 2) -> List<Clip> {
  [
    Clip { point: low_point, sling: [low_eye, low_clip], is_taut: true },
    Clip { point: high_point, sling: [high_eye, high_clip], is_taut: true },
  ]
}

fn good_points() -> List<Point> { [belayer, low_clip, high_clip, lip, climber] }

test "a rope that goes through both clips and round the lip is accepted" {
  expect Rope.checked(rigging(), good_points(), clips()) is not none
}

test "a rope that cuts through the roof is refused" {
  expect Rope.checked(rigging(), [belayer, low_clip, high_clip, climber], clips()) is none
}

test "a rope that skips a clip, or takes them out of order, is refused" {
  expect Rope.checked(rigging(), good_points(), clips()[..1]) is none
  expect Rope.checked(rigging(), [belayer, high_clip, low_clip, lip, climber], clips(2, 1)) is none
}

test "a sling can't be stretched, or go through the rock" {
  expect Rope.checked(rigging(:cm30), good_points(), clips()) is none

  var buried = clips()
  buried[0].sling.insert(1, Point { x: 1900, y: 2000 })
  expect Rope.checked(rigging(:cm120), good_points(), buried) is none
}

test "a rope that's wholly inside the rock is refused" {
  (from, to) = (Point { x: 1000, y: 4000 }, Point { x: 1000, y: 6000 })
  inside = Rigging { ..rigging(), belayer: from, hangers: [], climber: to }
  expect Rope.checked(inside, [from, to], []) is none
}

// Seen from inside the rock, its boundary goes all the way round. From the air, it goes nowhere.
fn winds_round(cliff: Cliff, point: Point) -> Bool {
  boundary = cliff.outline()[1..] + [Point { x: -5000, y: 0 }, cliff.corners[0].at]
  angle = segments(boundary).sum(side => {
    (from, to) = (Vector.of(side.from) - Vector.of(point), Vector.of(side.to) - Vector.of(point))
    from.cross(to).atan2(from.dot(to))
  })

  angle.abs() > 3.0
}

// Counting crossings is most easily wrong for a point that's level with a corner.
test "a point is in the air just if the rock doesn't wind round it" (seed: u16) {
  cliff = random_plan(seed).cliff
  for corner in cliff.corners {
    for x in 0..14_000 by 700 {
      for y in [max(corner.at.y, 1), corner.at.y + 300] {
        point = Point { x, y }
        if segments(cliff.outline()).any(side => side.comes_within(0, point)) { continue }
        expect is_in_air(point, cliff) == not winds_round(cliff, point)
      }
    }
  }
}
