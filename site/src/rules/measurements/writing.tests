import ../fixtures { plan_of, roof, stalactite }
import ../../examples { Example }

test "Tufa roof is written from its foot, with the belayer and the kit last" {
  lines = write(Example.tufa_roof.plan()).lines().map(line => Text(line))
  expect lines[..4] == ["corner 0 0", "corner 1.6 -0.4", "bolt 0.902 18", "corner 3.1 -0.3"]
  expect lines.has("corner 7.7 1.6 sharp")
  expect lines[lines.size - 3..] == ["corner 15.4 5.15", "belayer 1.6", "kit 12 2 3 2 1"]
}

test "a bolt on a corner is written after it, even at the foot or the anchor" {
  plan = plan_of(roof, [(0, :cm30), (1000, :cm60), (1000, :cm18), (1999, :cm18), (3000, :cm180)])
  expect write(plan) == """
    corner 0 0
    bolt 0 30
    corner 4 0
    bolt 0 60
    bolt 0 18
    bolt 2.997 18
    corner 4 3
    corner 8 3
    bolt 0 180
    belayer 1
    kit 16 16 16 16 16
    """
}

test "the belayer is written where they stand, once they've stepped back" {
  expect write(plan_of(stalactite, [], belay_x: 4950)).lines().has("belayer 2.45")
  expect write(plan_of(roof, [], belay_x: 0)).lines().has("belayer 0.5")
}
