// Made-up routes to start from.
import ./rules/cliff { Cliff, Corner }
import ./rules/geometry { Point }
import ./rules/kit { Kit }
import ./rules/plan { Plan }

pub table Example | title: Str {
  tufa_roof       | "Tufa roof"
  ledges          | "Ledges"
  cave            | "Stalactite cave"
  long_tufa_line  | "Long tufa line"
  blank_wall      | "Blank wall"
}

// A saved route only counts as an example while it's the very same plan, down to its place in the
// sketch. Measurements can't give that place, so the examples aren't kept as text.
//
// `corners` and `belay_x` are in centimeters, `sharp` has the positions of the corners that are
// marked, and `bolts` has stations.
data Layout {
  corners: List<(Int, Int)>,
  sharp: List<Size>,
  bolts: List<Int>,
  belay_x: Int,
  kit: Kit = Kit { counts: [12, 2, 3, 2, 1] },
}

pub fn Example.plan(self) -> Plan {
  layout = layout_of(self)
  corners = List.filled_by(layout.corners.size, i => {
    (x, y) = layout.corners[i]
    Corner { at: Point { x: x * 10, y: y * 10 }, is_sharp: layout.sharp.has(i) }
  })

  cliff = Cliff.of(corners) else panic("an example's cliff isn't sound")
  var plan = Plan(cliff, layout.kit, layout.belay_x * 10)
  for station in layout.bolts {
    _ = plan.add_bolt(station) catch _ { panic("an example's bolt was refused") }
  }

  plan
}

fn layout_of(example: Example) -> Layout {
  match example {
    :tufa_roof => Layout {
      corners: [
        (400, 0), (360, 160), (370, 310), (425, 400), (330, 450), (300, 610), (350, 760),
        (500, 840), (560, 770), (600, 890), (760, 930), (800, 1030), (740, 1170), (800, 1310),
        (890, 1390), (915, 1540),
      ],
      sharp: [8, 14],
      bolts: [1600, 4700, 6250, 9700, 11_700, 13_400],
      belay_x: 560,
    }
    :ledges => Layout {
      corners: [
        (820, 0), (790, 220), (830, 390), (620, 430), (570, 620), (660, 790), (640, 860),
        (410, 900), (370, 1080), (470, 1200), (450, 1290), (300, 1330), (320, 1530),
      ],
      sharp: [6],
      bolts: [1300, 3400, 4700, 7400, 8700, 11_250],
      belay_x: 960,
    }
    :cave => Layout {
      corners: [
        (230, 0), (170, 210), (210, 450), (330, 640), (450, 730), (510, 610), (570, 790),
        (720, 870), (770, 790), (820, 910), (930, 950), (990, 860), (1040, 1000), (1160, 1080),
        (1130, 1270), (1190, 1480),
      ],
      sharp: [5, 11],
      bolts: [1400, 2700, 3800, 6400, 9500, 12_600, 13_800],
      belay_x: 420,
    }
    :long_tufa_line => Layout {
      corners: [
        (350, 0), (300, 400), (390, 700), (320, 760), (400, 1200), (600, 1350), (650, 1260),
        (690, 1400), (850, 1500), (810, 1850), (930, 2100), (850, 2150), (970, 2600),
        (1150, 2750), (1190, 3200),
      ],
      sharp: [6, 13],
      bolts: [744, 1479, 3224, 3783, 4600, 7530, 8568, 9361, 11_215, 11_752, 12_512, 13_443],
      belay_x: 500,
      kit: Kit { counts: [14, 2, 3, 2, 1] },
    }
    :blank_wall => Layout {
      corners: [(500, 0), (500, 300), (500, 600), (500, 900), (500, 1200), (500, 1500)],
      sharp: [],
      bolts: [],
      belay_x: 650,
    }
  }
}
