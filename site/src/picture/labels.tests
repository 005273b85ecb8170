import ../examples { Example }
import ../rules/climb { Pose }

test "labels never overlap, and the costliest bend always has one" {
  crag = Crag(each(Example.tufa_roof, Example.ledges, Example.cave).plan())
  pixel = each(10.0, 25.0, 40.0)
  bends = (Pose.at(crag, crag.plan.cliff.anchor()) else panic("no rope")).drag.bends
  labels = place_labels(crag, bends, pixel)
  expect labels[0].bend == bends.max_by(bend => bend.factor)
  for i, label in labels {
    for other in labels[..i] {
      gap = (label.center - other.center) / pixel
      expect gap.x.abs() >= width or gap.y.abs() >= height
    }
  }
}
