import ./mistake { Fault }
import ./writing { write }
import ../climb { Climb }
import ../crag { Crag }
import ../fixtures {
  comb, long_plan, random_cave, random_plan, tight_plan, with_line_breaks, with_semicolons,
}
import ../../examples { Example }

const tufa_kit = Kit { counts: [12, 2, 3, 2, 1] }

fn route(lines: Str) -> Plan { read(with_line_breaks(lines), tufa_kit) }
fn written_back(lines: Str) -> Text { with_semicolons(write(route(lines))) }
fn stations(plan: Plan) -> List<Int> { plan.bolts.map(bolt => Int(bolt.station)) }

fn refusal(lines: Str) -> (Int?, Fault)? {
  _ = route(lines) catch mistake { return (mistake.line, mistake.fault) }
  none
}

test "a bolt is measured along the rock from the last corner" {
  expect stations(route("corner 0 0; bolt 4; bolt 22 60; corner 40 0")) == [100, 550]
  roof = "corner 0 0; bolt 3; bolt 20; corner 24 0; corner 24 3 sharp; bolt 2; corner 32 3"
  expect stations(route(roof)) == [125, 833, 2250] and written_back(roof).contains("; bolt 20 18;")
}

test "bolts are sorted along the face, and the sling, the belayer and the kit are filled in" {
  expect written_back("corner 0 0; bolt 4,5\t60; ; bolt 2.5; corner 7 0; bolt 0 30")
    == "corner 0 0; bolt 2.5 18; bolt 4.5 60; corner 7 0; bolt 0 30; belayer 1.5; kit 12 2 3 2 1"
}

test "two bolts in one place keep their written order" {
  lines = "corner 0 0; corner 3 0; bolt 0.0666 60; bolt 0.0666 18; corner 3 0.2; corner 8 0.2"
  expect stations(route(lines)) == [1333, 1333] and route(lines).bolts[0].sling == :cm60
  expect written_back(lines).starts_with(lines)
  expect written_back("corner 0 0; bolt 4.001 60; bolt 4; bolt 8 30; corner 8 0; bolt 0")
    .starts_with("corner 0 0; bolt 4 60; bolt 4 18; corner 8 0; bolt 0 30; bolt 0 18")
}

test "a route slides to fit, up to the limits" {
  expect written_back("corner 0 0; bolt 5; corner 30 -16").contains("; corner 30 -16;")
  expect written_back("corner 0 0; corner 40 20; belayer 22").contains("40 20; belayer 22;")
  expect written_back("corner 0 0; corner 40 -20; belayer 2").contains("40 -20; belayer 2;")
  expect written_back("corner 0 0; corner 9 0; belayer 22").contains("; belayer 22;")
}

test "a route that slides keeps room to be dragged both ways" {
  expect route("corner 0 0; corner 30 -19").cliff.bounds() == (1100, 20_100, 30_000)
}

test "a belayer in the rock steps back" {
  expect written_back("corner 0 0; corner 9 0; belayer {each("0.2", "-1", "-5000")}")
    .contains("; belayer 0.5;")
}

test "Tufa roof's text gives the very same plan, whatever the kit was" {
  tufa = Example.tufa_roof.plan()
  expect read(write(tufa), Kit { counts: [0; 5] }) == tufa
}

test "Long tufa line is the route that its measurements give" {
  lines = [
    "corner 0 0; bolt 3; corner 4 -0.5; bolt 1.5; corner 7 0.4; corner 7.6 -0.3; bolt 1",
    "bolt 3.5; corner 12 0.5; bolt 1.5; corner 13.5 2.5; corner 12.6 3 sharp; corner 14 3.4",
    "bolt 1; corner 15 5; bolt 2; corner 18.5 4.6; bolt 1; corner 21 5.8; corner 21.5 5",
    "bolt 1; bolt 3.5; corner 26 6.2; bolt 1.2; corner 27.5 8 sharp; bolt 2; corner 32 8.4",
    "kit 14 2 3 2 1",
  ]
  expect route(lines.join("; ")) == Example.long_tufa_line.plan()
}

test "what's over a limit is refused at its line" {
  (lines, fault) = each(
    ("corner 0 0; ; corner 40.001 0", Fault.too_high),
    ("corner 0 0; ; corner 99999999999999999999 0", Fault.too_high),
    ("corner 0 0; corner 10 -5; corner 30 15.001", Fault.too_deep),
    ("corner 0 0; corner 10 5; corner 30 -15.001; corner 35 0", Fault.too_deep),
    ("corner 0 0; corner 2 0; corner -0.001 -3; corner 9 -3", Fault.below_ground),
    ("corner 0 0; corner 2 0; corner 2.999 0", Fault.unsound(:low_anchor)),
    ("; ; corner 0 1; corner 9 0", Fault.misplaced_foot),
    ("; ; corner 1 0", Fault.misplaced_foot),
    ("corner 0 0; corner 9 -2; belayer 20.001", Fault.belayer_too_far),
    ("corner 0 0; bolt 2; bolt 10.5; corner 10 0", Fault.past_next_corner(10_000)),
    ("corner 0 0; bolt 2; bolt 10.001; corner 10 0", Fault.past_next_corner(10_000)),
    ("corner 0 0; corner 10 0; bolt 0.001", Fault.past_anchor),
    ("corner 0 0; corner 5 0; bolt -0.001; corner 10 0", Fault.negative_distance),
    ("corner 0 0; bolt 2 180; bolt 5 180; corner 10 0", Fault.short_of(:cm180, 1)),
    ("corner 0 0; corner 10 0; bolt 0; kit 0 9 9 9 9", Fault.short_of(:cm18, 0)),
  )
  expect refusal(lines) == (some(3), fault)
}

test "the text's kit counts, wherever its line is" {
  expect route("corner 0 0; bolt 2 180; bolt 5 180; corner 10 0; kit 0 0 0 0 2").bolts.size == 2
}

test "text with no cliff is refused, with no line to name" {
  expect refusal(each("", " \t; ", "corner 0 0; bolt 0", "belayer 2")) == (none, Fault.no_cliff)
}

test "unsound rock is refused at the corner where it goes wrong" {
  (rest, line, flaw) = each(
    ("5 0; corner 5 2; corner 5.1 2; corner 5.1 0; corner 10 0", 4, cliff.Flaw.too_thin),
    ("5 0; corner 5 0; corner 10 0", 3, cliff.Flaw.too_thin),
    ("5 0; corner 5 3; corner 0.1 3; corner 9 8", 4, cliff.Flaw.too_thin),
    ("5 0; corner 5 3; corner 3 -2; corner 9 -2", 4, cliff.Flaw.crossing),
    ("5 0; corner 5 5; corner 6 0; corner 10 0", 4, cliff.Flaw.needle),
    ("9 0; corner 9 3; corner 5 5", 4, cliff.Flaw.no_headwall),
  )
  expect refusal("corner 0 0; corner {rest}") == (some(line), Fault.unsound(flaw))
}

// All that a route is, measured from its foot.
data Likeness { corners: List<(Int, Int, Bool)>, bolts: List<(Int, Int)>, kit: Kit, belayer: Int }

fn likeness(plan: Plan) -> Likeness {
  foot = plan.cliff.corners[0].at.x
  Likeness {
    corners: plan.cliff.corners.map(it => (it.at.x - foot, Int(it.at.y), it.is_sharp)),
    bolts: plan.bolts.map(it => (Int(it.station), it.sling.centimeters)),
    kit: plan.kit,
    belayer: Crag(plan).belayer.x - foot,
  }
}

fn expect_round_trip(plan: Plan) {
  expect likeness(read(write(plan), Kit { counts: [0; 5] })) == likeness(plan)
}

test "the text for any route is accepted, and gives exactly that route" (seed: u16, x: u16) {
  set_time_limit(120s)
  for drawn in [long_plan(seed), random_plan(seed), tight_plan(seed), random_cave(seed), comb()] {
    var plan = copy drawn
    expect_round_trip(plan)
    plan.move_belayer(x)
    expect_round_trip(plan)
  }
}

test "the examples have the same figures once they've been through their text" {
  plan = each(Example.all).plan()
  expect Climb.of(Crag(read(write(plan), tufa_kit)))?.stages == Climb.of(Crag(plan))?.stages
}

// The places are on a coarse grid, so that corners often coincide, line up or cross.
test "typed rock is accepted just if a drag could leave it so, and is never mended" (
  places: List<(u8, u8)>,
) {
  points = [(0, 0)] + places.map(((x, y)) => (Int(x) % 7 * 700 - 2100, Int(y) % 9 * 1100))
  text = points.map(((x, y)) => "corner {F64(y) / 1000.0} {F64(x) / 1000.0}").join("\n")
  dragged = fixtures.cliff_through(points.map(((x, y)) => (x + 9000, y)))
  plan = read(text, tufa_kit) catch _ {
    expect dragged is none
    return
  }

  expect dragged is not none and likeness(plan).corners.map(((x, y, _)) => (x, y)) == points
}

test "whichever word is changed to an extreme, the text is refused or reads back" (
  seed: u16,
  at: u16,
  choice: u8,
) {
  extremes = [
    "0", "-0", "40", "-20", "22", "1000", "-99999999999999999999", "0.0004", "sharp", "\n",
  ]
  var words = write(long_plan(seed, most_corners: 8)).split(' ').list().map(word => Text(word))
  position = Int(at) % words.size
  (_, next_line) = words[position].cut('\n')
  words[position] = extremes[Int(choice) % extremes.size] + (next_line.map(it => "\n{it}") else "")
  expect_round_trip(read(words.join(" "), tufa_kit) catch _ { return })
}
