// Made-up routes to start from.
import ./rules/cliff { Cliff, Corner }
import ./rules/geometry { Point }
import ./rules/kit { Kit }
import ./rules/measurements/reading
import ./rules/plan { Plan }

pub table Example | title: Str {
  tufa_roof       | "Tufa roof"
  ledges          | "Ledges"
  cave            | "Stalactite cave"
  long_tufa_line  | "Long tufa line"
  blank_wall      | "Blank wall"
}

const usual_kit = Kit { counts: [12, 2, 3, 2, 1] }

// Corners are in centimeters here, and `sharp` has the positions of those that are marked.
data Sketch { corners: List<(Int, Int)>, sharp: List<Size>, bolts: List<Int>, belay_x: Int }

pub fn Example.plan(self) -> Plan {
  plan_for(self) catch _ { panic("an example breaks a rule") }
}

fn plan_from(sketch: Sketch) -> Plan {
  corners = List.filled_by(sketch.corners.size, i => {
    (x, y) = sketch.corners[i]
    Corner { at: Point { x: x * 10, y: y * 10 }, is_sharp: sketch.sharp.has(i) }
  })

  var plan = Plan(
    Cliff.of(corners) else panic("an example's cliff isn't sound"),
    usual_kit,
    sketch.belay_x * 10,
  )
  for station in sketch.bolts { _ = plan.add_bolt(station) }
  plan
}

fn plan_for(example: Example) -> Plan {
  match example {
    :tufa_roof => plan_from(Sketch {
      corners: [
        (400, 0), (360, 160), (370, 310), (425, 400), (330, 450), (300, 610), (350, 760),
        (500, 840), (560, 770), (600, 890), (760, 930), (800, 1030), (740, 1170), (800, 1310),
        (890, 1390), (915, 1540),
      ],
      sharp: [8, 14],
      bolts: [1600, 4700, 6250, 9700, 11_700, 13_400],
      belay_x: 560,
    })
    :ledges => plan_from(Sketch {
      corners: [
        (820, 0), (790, 220), (830, 390), (620, 430), (570, 620), (660, 790), (640, 860),
        (410, 900), (370, 1080), (470, 1200), (450, 1290), (300, 1330), (320, 1530),
      ],
      sharp: [6],
      bolts: [1300, 3400, 4700, 7400, 8700, 11_250],
      belay_x: 960,
    })
    :cave => plan_from(Sketch {
      corners: [
        (230, 0), (170, 210), (210, 450), (330, 640), (450, 730), (510, 610), (570, 790),
        (720, 870), (770, 790), (820, 910), (930, 950), (990, 860), (1040, 1000), (1160, 1080),
        (1130, 1270), (1190, 1480),
      ],
      sharp: [5, 11],
      bolts: [1400, 2700, 3800, 6400, 9500, 12_600, 13_800],
      belay_x: 420,
    })
    :long_tufa_line => reading.read(long_tufa_line, usual_kit)
    :blank_wall => plan_from(Sketch {
      corners: [(500, 0), (500, 300), (500, 600), (500, 900), (500, 1200), (500, 1500)],
      sharp: [],
      bolts: [],
      belay_x: 650,
    })
  }
}

const long_tufa_line = """
  corner 0 0
  bolt 3
  corner 4 -0.5
  bolt 1.5
  corner 7 0.4
  corner 7.6 -0.3
  bolt 1
  bolt 3.5
  corner 12 0.5
  bolt 1.5
  corner 13.5 2.5
  corner 12.6 3 sharp
  corner 14 3.4
  bolt 1
  corner 15 5
  bolt 2
  corner 18.5 4.6
  bolt 1
  corner 21 5.8
  corner 21.5 5
  bolt 1
  bolt 3.5
  corner 26 6.2
  bolt 1.2
  corner 27.5 8 sharp
  bolt 2
  corner 32 8.4
  kit 14 2 3 2 1
  """
