import ./paper
import ../examples { Example }
import ../rules/fixtures { fresh_pose, long_plan }

test "labels never overlap, and the costliest bend always has one" {
  crag = Crag(each(Example.tufa_roof, Example.ledges, Example.cave, Example.long_tufa_line).plan())
  pixel = each(10.0, 25.0, 40.0)
  bends = fresh_pose(crag, crag.plan.cliff.anchor()).drag.bends
  sheet = Sheet.around(crag.plan.cliff, crag.belayer)
  labels = place_labels(crag, bends, sheet, numbers.place_numbers(crag, sheet, pixel), pixel)
  expect labels[0].bend == bends.max_by(bend => bend.factor)
  for i, label in labels {
    for other in labels[..i] {
      gap = (label.center - other.center) / pixel
      expect gap.x.abs() >= width or gap.y.abs() >= height
    }
  }
}

test "on a phone, no label of a long route is cut off or under a bolt's number" (seed: u16) {
  crag = Crag(long_plan(seed))
  sheet = Sheet.around(crag.plan.cliff, crag.belayer)
  pixel = paper.pixel_in(sheet, 320.0, 406.0)
  bends = fresh_pose(crag, crag.plan.cliff.anchor()).drag.bends
  discs = numbers.place_numbers(crag, sheet, pixel)
  for label in place_labels(crag, bends, sheet, discs, pixel) {
    expect F64(sheet.left) + 37.9 * pixel <= label.center.x <= F64(sheet.right()) - 37.9 * pixel
    for disc in discs {
      gap = (label.center - disc) / pixel
      expect gap.x.abs() >= 48.5 or gap.y.abs() >= 20.0
    }
  }
}
