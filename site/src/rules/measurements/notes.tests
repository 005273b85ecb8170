import ./mistake { Fault }
import ../fixtures { with_line_breaks }

fn mistake_in(lines: Str) -> Mistake? {
  _ = Notes.read(with_line_breaks(lines)) catch mistake { return mistake }
  none
}

test "each line is noted with its number, whatever spaces and line endings it has" {
  notes = Notes.read(
    "Corner 0 0 SHARP\r\n\r\n \t\nbolt 4,5\t60\n  bolt\u{a0}2.5 \nkit 1 2 3 4 30\nbelayer -2\ncorner 7 -1,25\n"
  )
  expect notes.corners == [
    CornerNote { line: 1, height: 0, out: 0, is_sharp: true },
    CornerNote { line: 8, height: 7000, out: -1250, is_sharp: false },
  ]
  expect notes.bolts == [
    BoltNote { line: 4, after: 0, distance: 4_500_000, sling: :cm60 },
    BoltNote { line: 5, after: 0, distance: 2_500_000, sling: :cm18 },
  ]
  expect notes.belayer == BelayerNote { line: 7, out: -2000 }
  expect notes.kit == Kit { counts: [1, 2, 3, 4, 30] }
}

test "a line with a word too few, too many or wrong is refused" {
  (line, fault) = each(
    ("anchor 10 0", Fault.unknown_word),
    ("corner ten 0", Fault.unreadable(:corner)),
    ("corner 10", Fault.unreadable(:corner)),
    ("corner 10 sharp", Fault.unreadable(:corner)),
    ("corner 10 0 blunt", Fault.unreadable(:corner)),
    ("corner 10 0 sharp sharp", Fault.unreadable(:corner)),
    ("bolt", Fault.unreadable(:bolt)),
    ("bolt 2 60 cm", Fault.unreadable(:bolt)),
    ("bolt 5 45", Fault.no_such_sling),
    ("bolt 5 18.2", Fault.no_such_sling),
    ("belayer 1 2", Fault.unreadable(:belayer)),
    ("kit 1 2 3 4", Fault.unreadable(:kit)),
    ("kit 1 2 3 4 5 6", Fault.unreadable(:kit)),
    ("kit 1 2 3 4 1.5", Fault.unreadable(:kit)),
    ("kit 1 2 3 4 -1", Fault.unreadable(:kit)),
    ("kit 1 2 3 4 31", Fault.too_many_in_kit),
  )
  expect mistake_in("corner 0 0; ; {line}; corner 20 0") == Mistake { line: 3, fault }
}

test "the belayer and the kit come at most once, and a bolt comes after a corner" {
  expect mistake_in("belayer 2; corner 0 0; belayer 2")
    == Mistake { line: 3, fault: :repeated(:belayer) }
  expect mistake_in("kit 1 1 1 1 1; kit 1 1 1 1 1") == Mistake { line: 2, fault: :repeated(:kit) }
  expect mistake_in("bolt 2; corner 0 0") == Mistake { line: 1, fault: :bolt_before_foot }
}

test "the 61st corner and the 25th bolt are one too many" {
  most = "corner 0 0; ".repeat(60) + "bolt 0; ".repeat(24)
  expect mistake_in(most) is none
  expect mistake_in("{most}corner 0 0") == Mistake { line: 85, fault: :too_many_corners }
  expect mistake_in("{most}bolt 0") == Mistake { line: 85, fault: :too_many_bolts }
}
