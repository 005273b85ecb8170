import ./fixtures { plan_of, roof }
import ./rope { Clip, Hanger, Rigging }

fn at(x: Int, y: Int) -> Point { Point { x, y } }

// Each clip is given as which of the points it's at, and whether it's taut.
fn drag_along(points: [Point], clipped: [(Size, Bool)]) -> Drag {
  rigging = Rigging {
    cliff: plan_of(roof, []).cliff,
    belayer: points[0],
    hangers: clipped.map(((point, _)) => Hanger { eye: points[point], sling: :cm18 }),
    climber: points[points.size - 1],
  }

  clips = clipped.map(((point, is_taut)) => Clip { point, sling: [points[point]], is_taut })
  Drag.of(Rope.checked(rigging, points, clips) else panic("the rope was refused"))
}

test "a straight rope drags only by its weight and the belay" {
  drag = drag_along([at(6000, 1000), at(6000, 4000), at(6000, 11_000)], [(1, false)])
  expect drag.bends.is_empty() and drag.grams == 500 + 600 and drag.rope_meters() == 10.0
}

// (500 + 60 × 2.98) × e^(0.2 × π/2) × e^(0.55 × π/2) + 60 × 4 is 2445.
test "friction compounds, and rock has more of it than a carabiner" {
  drag = drag_along([at(2200, 1000), at(2200, 3980), at(5020, 3980), at(5020, 7980)], [(1, true)])
  expect drag.bends.map(bend => bend.cause) == [:clip(0), :edge(2)]
  expect drag.bends.map(bend => bend.factor.to_fixed(3)) == ["1.369", "2.372"]
  expect drag.total_degrees().is_near(180.0, 0.001)
  expect drag.grams == 2445 and drag.frictionless_grams == 919
}

test "a bend to the left costs as much as one to the right" {
  left = drag_along([at(7000, 1000), at(7000, 2000), at(6000, 3000)], [(1, true)])
  right = drag_along([at(7000, 1000), at(7000, 2000), at(8000, 3000)], [(1, true)])
  expect left.grams == 715 and right.grams == 715
}

test "two carabiners that touch make one bend" {
  points = [at(7000, 1000), at(7000, 2000), at(6999, 1999), at(8000, 3000)]
  expect drag_along(points, [(1, true), (2, true)]).grams == 715
}

test "a long drop can't make the pull negative" {
  expect drag_along([at(7000, 15_000), at(7000, 1000)], []).grams == 0
}
