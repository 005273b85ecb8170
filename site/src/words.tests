import test_tabs { BrowserTab, css, open_tab, wait }
import ./pages { changes, column, report, results, use_lines }
import ./rules/fixtures { cliff_through }

// A staircase of flat ledges. Each ledge's back is up to 12 cm above or below its lip.
fn staircase(ledges: [(u8, Bool, Bool)]) -> Cliff {
  var points: List<(Int, Int)> = [(20_000, 0)], sharp: List<Bool> = [false]
  for i, (tilt, is_lip_sharp, is_back_sharp) in ledges[..min(ledges.size, 25)] {
    (x, y) = (20_000 - 700 * i, 1000 + 1010 * i)
    points.extend([(x, y), (x - 700, y + Int(tilt) - 128)])
    sharp.extend([is_lip_sharp, is_back_sharp])
  }

  var cliff = cliff_through(points + [(points[points.size - 1].0, 40_000)])
  for index, is_sharp in sharp { cliff = cliff?.with_sharpness(index, is_sharp) }
  cliff else panic("the staircase isn't sound")
}

test "an edge has its corner's number just when it's sharp and reads like another that is" (
  ledges: List<(u8, Bool, Bool)>,
) {
  cliff = staircase(ledges)
  heights = List.filled_by(cliff.corners.size, i => corner_height(cliff, i))
  var sharp_counts = Map<Text, Int>()
  for i, corner in cliff.corners {
    if corner.is_sharp { sharp_counts.get_or_insert(heights[i], 0) += 1 }
  }

  for i, height in heights {
    is_shared = cliff.corners[i].is_sharp and sharp_counts.get(height) != 1
    expect edge_name(cliff, i) == if is_shared { "{height} (corner {i + 1})" } else { height }
  }
}

// A tufa with a flat bottom. Its outer corner is sharp and 5 m up, and this is its inner one.
fn open_tufa(inner_corner: Str) -> BrowserTab {
  tab = open_tab("/")
  below = "corner 0 0; bolt 5.5; corner 6 0; corner 6 1"
  above = "corner 5 1.5 sharp; bolt 1; corner 10 1.5; belayer 1.5; kit 2 0 0 1 0"
  use_lines(tab, "{below}; {inner_corner}; {above}")
  tab.click("Bends in the rope")
  wait(1s)
  tab
}

fn bends(tab: BrowserTab) -> List<Text> { column(tab, ".bends", 1) }

test "two sharp edges whose heights read the same are told apart by their corners" with test_tabs {
  tab = open_tufa(each("corner 5 1 sharp", "corner 5.04 1 sharp"))
  expect report(tab) == [
    "At 5.0 m (corner 5), first on the way to bolt 2",
    "At 5.0 m (corner 4), first on the way to bolt 2",
  ]
  expect tab.is_visible("Show the contact at 5.0 m (corner 5)")
  expect tab.is_visible("Show the contact at 5.0 m (corner 4)")
  expect tab.texts(css(".clears")) == ["Clears the sharp edge at 5.0 m (corner 4)"]
}

test "an edge keeps its corner's number in the bends, and once the other is clear" with test_tabs {
  tab = open_tufa("corner 5 1 sharp")
  expect bends(tab)
    == ["Sharp edge at 5.0 m (corner 5)", "Sharp edge at 5.0 m (corner 4)", "Clip 1"]
  expect column(tab, ".bends", 2)[..2] == ["86°", "24°"]
  expect changes(tab) == ["Bolt 1: 18 → 120 cm"]
  expect results(tab) == ["2.2 kg"]
  tab.click("Apply")
  expect report(tab) == ["At 5.0 m (corner 5), first on the way to bolt 2"]
}

test "sharp edges whose heights read differently have no number" with test_tabs {
  tab = open_tufa("corner 5.1 1 sharp")
  expect report(tab)
    == ["At 5.0 m, first on the way to bolt 2", "At 5.1 m, first on the way to bolt 2"]
  expect bends(tab)[..2] == ["Sharp edge at 5.0 m", "Sharp edge at 5.1 m"]
  expect tab.texts(css(".clears")) == ["Clears the sharp edge at 5.1 m"]
}

test "two edges at one height have no number if only one is sharp" with test_tabs {
  tab = open_tufa("corner 5 1")
  expect report(tab) == ["At 5.0 m, first on the way to bolt 2"]
  expect bends(tab)[..2] == ["Sharp edge at 5.0 m", "Edge at 5.0 m"]
}

test "the list of bends doesn't cut off a corner's number, on a phone either" with test_tabs {
  tab = open_tufa("corner 5 1 sharp")
  tab.resize(each(360, 1400), 800)
  wait(1s)
  cell = tab.bounding_boxes(css(".bends td:has(.sharp_rock)"))[0]
  name = tab.bounding_boxes(css(".bends .sharp_rock"))[0]
  expect name.x + name.width <= cell.x + cell.width and name.y + name.height <= cell.y + cell.height
}
