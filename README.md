# Climbing Rope Drag

A web page for planning a bolted route on steep limestone. Sketch the cliff from the side, drag its
bolts, and see how each bend adds to the drag and where a longer sling would help. It estimates
friction, and says nothing about whether a bolt, a sling or a fall is safe.

It's written in Stet, whose pages are experimental, and it has only been tried in Chromium.

    stet run --watch    # serves it at http://127.0.0.1:8080, with Node 22.15 or later
    stet test           # runs the tests, most of the page's in Chromium
    stet test --scripts # also times the built page on two routes at the limits
    stet prove          # proves the claims
    stet release        # writes the site to site/dist

## Using it

- **Place bolts.** Drag a bolt along the rock, click the face to add one, and pick its sling in the
  list. The belayer can be dragged too.
- **Shape the rock.** Drag corners into ledges, roofs and stalactites, and mark the sharp ones.
- **Zoom.** Two fingers on the picture zoom and pan, wherever they land and with either tool. A
  second finger takes back whatever the first had added or moved, and no finger edits again until
  all have lifted. So a touch that ever has two fingers on the picture never changes the route.
  A finger on one of the zoom buttons counts as a second one, but may not pinch.
- **Type it in.** **Measurements** shows the route as text, to edit, copy or paste over.
- **Read the rope.** It turns from green to red as the pull builds, and its bends are labeled with
  what they add. **Climb**, or the slider, takes the leader up the route. If they're shown at the
  anchor, Climb starts them from the ground.
- **Take the advice.** Each suggestion builds on those above it, and a bolt has one line wherever it
  can. Point at one to see its rope.

The plan is saved in the browser, and **Copy link** puts all of it in a link. A link or an example
asks before it replaces a route of your own. If the saved route can't be read, the page opens on an
example and says so, until you dismiss that, or change or open a route. The unreadable text stays
where it is, so the next visit says so too, until a save moves it to the key "plan.unread".
**How it works** has the keys.

## Limits

- The drag between clips can exceed the headline figure, which is the worst at a clip. Ledges leads
  with 14.6 kg, and the slider shows 19.5 kg on the way to the anchor.
- Undo keeps 200 steps, and each repeat of a held arrow key is one. It's lost when another tab
  changes the route.
- A swipe on the picture doesn't scroll the page.
- With no spare sling, a pinch whose first finger lands on the rock's face says "There's no spare
  sling for that." It still zooms, and changes nothing.
- Backspace removes the selected bolt even while the Start from menu is open.

## Choices where the brief is silent

- An *edge* is a corner of the profile. *Contact* is the rope or a sling coming within 35 mm of it.
  A near miss isn't reported.
- An edge is named by its height. Where the heights of two or more sharp edges read the same,
  touched or not, each is followed by its corner's number, as in "5.0 m (corner 4)". Corners count
  from 1 at the foot.
- A *stage* ends where the leader pulls up rope to clip a bolt or the anchor. The drag that a
  suggestion has to lower is the worst of the stages, so another stage may get heavier.
- If a suggestion makes any stage 500 g heavier or more, it says so, as in "Heavier at bolt 5:
  4.5 kg → 7.4 kg". It names the stage that rises most, or the earliest on a tie, against the route
  as the suggestions above it leave it. So smaller rises can add up over several suggestions with no
  warning. Warnings have no effect on which suggestions are chosen.
- After a suggestion, each stage touches only the sharp edges that it touched just before. A change
  that fails this is passed over, however much drag it saves. A stage that already lists an edge
  may rub on it for longer.
- The pull is 500 g at the belay and 60 g for each meter lifted. A bend multiplies it by e^μθ, with
  μ = 0.2 on a carabiner and 0.55 on rock. These are round figures, and weren't measured.
- Bends within 15 mm of each other count as one, on rock if either is. The rope doesn't bend within
  15 mm of its ends. So where a carabiner is right beside an edge, a millimeter can change a stage a
  lot: from 6.3 to 12.9 kg, at the worst that was seen.
- A sling is 18, 30, 60, 120 or 180 cm from bolt to rope. It's never cut, doubled or chained, and
  bolts can only have slings that the kit has.
- The belayer steps back from the cliff, 10 cm at a time, until all of their figure is clear of the
  rock and there are 30 cm in front of their hands. So they can pass a spot with less than 10 cm to
  spare, unless they're dragged right to it.
- Bolts are clipped in their order along the face, so dragging one past another renumbers them.
  A bolt is clipped once it has been passed, so two in one place are clipped together.
- Advice is found one change at a time, so it may not be the best use of the whole kit. A shorter
  sling can lower the drag too, but the search only tries one in a swap. A swap is tried where the
  kit has no spare of the longer sling, or last of all if the spare was passed over for a sharp
  edge. The changes that are found are then folded, as below.
- The sketch is 40 m high and 20 m wide, with 2 m more for the belayer. It holds 60 corners and 24
  bolts, and the kit holds 30 slings of each length. A drag stops at the sketch's sides, so to use
  its whole width, drag the innermost corner in too, or type the route.
- The picture fits the route and its belayer, with room to drag them further. It's fitted again
  when a drag ends, and never during one. Whatever fits in 15.5 by 11.9 m, with the belayer up to
  13.4 m from the innermost corner, has the same scale, and any route can be zoomed as close.
- A bolt's number moves aside if it would cover another or a sharp edge's warning sign, or be
  outside the picture. A bend's label is left to the list of bends if there's no room for it, until
  the picture is zoomed. Where a press is within reach of both the rock and the belayer, the nearer
  one gets it.
- The drag stops counting at a billion kilograms, which a saw blade of 60 corners can reach. Such a
  route gets no advice.

## One line for each bolt

The search may change a bolt's sling more than once. Its list is folded before it's shown.

- A bolt's one line stands where the search first named it, and goes straight from the sling that it
  has to the one that it ends up with. If those are the same, it has no line.
- A swap names both of its bolts, and stays as it is if neither has another line. Otherwise each
  bolt gets its own line, so a line that's no swap may give a shorter sling.
- A line's drag, notes, rope and button go by the folded list, with the lines above it followed.
- The folded list ends with the same slings as the search's, and is never longer. One that names no
  bolt twice is unchanged.
- **A bolt keeps its separate lines if folding them would break a rule.** Every line still has to
  find its sling in the kit, lower the worst drag by 0.1 kg, and bring no sharp edge into a stage.
  The other bolts are still folded. So with 180 cm on bolt 6 of Long tufa line, that bolt swaps with
  bolt 4 and then gets 30 cm, since a line that only took its 180 cm off wouldn't help. This is rare
  with short slings on the bolts and the examples' kit, and common with long ones already hung.
- Where two lines of their own would break a rule, two other ways are tried. If they're next to each
  other and just trade slings, they become one swap. Or the bolt that gave its sling up in a swap
  goes before the one that took it.
- All the bolts are tried at once, then those that swaps tie together, then each swap's two, and
  then each alone, until none of those folds. Other combinations aren't tried.
- After a line is applied, the advice is worked out afresh, so the rest of it may differ.

## Measurements

Lines are in climbing order, and in meters. Spaces or tabs separate words, blank lines are skipped,
and a decimal comma reads as a point.

| Line | Meaning |
|-|-|
| `corner HEIGHT OUT`, then `sharp` if it is | OUT is from the foot, and is negative behind it. The first is `corner 0 0`, and the last is the anchor. |
| `bolt DISTANCE SLING` | DISTANCE is along the rock from the last corner listed, and can't pass the next. SLING is in centimeters, and is 18 if it's left out. |
| `belayer OUT` | At most once, and 1.5 if it's left out. They step back from rock as usual. |
| `kit` and five counts | The shortest sling first, at most once. Without it, the kit stays as it is. |

- **Use these** replaces the route, as one Undo step. Closing changes nothing. Nor does using text
  that wasn't edited, or that still describes the same route. A click outside doesn't close it.
- While the text differs from what the dialog opened with, Escape leaves it open, and says "Press
  Use these to keep your changes, or Close to drop them." Otherwise Escape closes it.
- Corners and the belayer go to the nearest millimeter, with a half going away from zero, and the
  limits apply to that. A bolt goes to the nearest station, or the later one on a tie. Bolts are
  sorted along the face, and two at one station keep their written order.
- Numbers are read to six decimals, and capital letters make no difference.
- The innermost corner is put 2.4 m from the sketch's side. The route slides in from there if it
  must, to leave as much room outside it as inside. So where it goes depends on the text alone.
- The page refuses a line that it can't read, anything over a limit, rock that dragging wouldn't
  allow, and more slings than the kit has. It never mends a measurement. It gives one mistake at a
  time, with its line, counting blank ones, and keeps the text. For unsound rock, that's the first
  corner at which the rock so far is unsound.
- The page writes every bolt's sling, then the belayer where they stand, then the kit. Each number
  has the fewest decimals that bring back the same place. A bolt on a corner is after it, at 0.

## The rules, and how they're kept

The rules are in site/src/rules, which has no state and no views.

The leader can be at 1,000 *stations* along each side of the profile. The page lays a rope at some
of them, the *steps*, and draws only those. A suggestion's rope is laid where the leader is shown.

Two gaps apply to every rule below.

- The proofs cover what's worked out, and not what's then shown or saved. So the figures and
  warnings on the screen, the "Clears" notes, the Apply buttons, dragging, touch, keys, Undo, two
  tabs and links are only tested.
- It isn't proved that a rope can always be laid. If one couldn't be, the page would say so and show
  no figures. That's tested on drawn routes up to the largest size, and in low caves.

**The rope passes through the clips in order, and never through rock.**

- *Checked on every call.* A search proposes how the taut rope lies, and a check decides.
- *Proved.* A rope that passes the check runs from the belayer to the leader through each clip in
  order. It's clipped to just the bolts that the leader has passed, each with its own sling. Neither
  it nor a sling touches or crosses the outline of the route's rock. No sling is stretched, with
  each straight piece measured in whole millimeters.
- *Only tested.* That the rope takes the shortest way. That the check tells air from rock where the
  rope starts. Where on the cliff the bolts, the leader and the belayer are put, and that the
  belayer's figure is clear of the rock.
- *The limit.* In 370,000 drawn routes, of which 300,000 had tight cracks or crowded bolts, no
  stage's rope was more than about 5 mm longer than a slow search could find. Rounding to whole
  millimeters can add that much, and it can still tip the rule about bends within 15 mm.

**Suggestions use only whole slings from the kit, and each lowers the drag.**

- *Checked on every call.* The whole climb is worked out again before a change is suggested.
- *Proved of the kit.* The bolts never have more slings of a length than the kit has.
- *Proved of each suggestion.* It makes just the change that it names. It lowers the computed worst
  drag by at least 0.1 kg, and its figures are those of the changed route. It adds no sharp edge to
  any stage's list, however many suggestions are followed. It has a warning just when it makes a
  stage 500 g heavier or more, with that stage's own figures.
- *Proved of the drag.* A stage's drag is the one that's computed for the rope at its own bolt. Each
  bend that's counted is on that rope, and none is measured from a stretch under 15 mm.
- *Only tested.* That the computed drag is right, and that no bend is left out, against a plain
  model and cases worked by hand. That a spare longer sling gets found if it would help.
- *The limit.* A swap that would help can be missed when the kit has a spare of that sling, and the
  page may then say that no longer sling helps. The rope may bend harder over a sharp edge that a
  stage already lists, and nothing says so.

**Folding the advice changes its lines, and not where they lead.**

- *Checked on every call.* A fold is only used if it's no longer, ends with the same slings, and
  every line of it passes the checks of a suggestion.
- *Proved.* Nothing gets round those checks. Following the whole folded list gives the same slings
  as the unfolded one, and it's never longer. All that's proved above of a suggestion holds for each
  of its lines. A list that names no bolt twice is unchanged.
- *Only tested.* That anything is folded at all, and where its line stands. On drawn routes, the
  list is a plain model's wherever that keeps the rules, and no bolt that's left could fold alone.

**The page answers within about a second while it works out the advice.** It starts over if the
route changes.

- *Proved.* One step of the search or of folding works out one whole climb at most, and a step of
  the search makes 24 quick estimates at most.
- *Only tested.* That the page pauses between steps and starts over, and how long a step takes. The
  times are under Speed.

**Any contact with a sharp edge is reported.** That's proved at the steps, and only tested between
them.

- *Proved at the steps.* A sharp edge is listed just when the rope or a sling comes within 35 mm of
  it at some step. That holds for the whole climb, and for each stage.
- *Proved of their spacing.* The steps go from the foot to the anchor. There's one at every corner,
  and one just before and just after every clip and every *swing* that was found. A swing is where
  the leader pulls in or hangs out again in a crack. The stations between two steps span 20 cm at
  most, or a 200th of a face that's over 40 m long.
- *Proved of extra steps.* The page estimates the area that the rope sweeps between two steps. It
  adds steps until every sharp edge in that area is listed for the stage, or no station is skipped.
- *Only tested.* Finding the swings, and that the rope stays in the estimated area. The tests
  compare the lists with a rope laid at every station.
- *The limit.* The search usually places a rope to within a few millimeters, so an edge that's
  right at 35 mm can be reported or not, and the test on drawn routes asks for 33 mm. In runs of
  7,000 short routes and 2,400 long ones, with every edge sharp and a rope at every third station,
  none that close was missed. The leader is only ever at a station, and on the longest side that the
  sketch holds those are 45 mm apart.

**No two sharp edges of a route have the same name.**

- *Proved.* The names that are made for any two of them differ.
- *Only tested.* Which names have a number, and that the report, its Show buttons, the "Clears" notes
  and the list of bends use them.

**The text that the page writes gives exactly that route, and refused text changes nothing.**

- *Proved.* Refused text never replaces the route, and accepted text replaces it only with the route
  that it gave. That route has just the corners, sharp edges and kit that were read, and the belayer
  where they were put, before they step back. It has as many bolts as there are bolt lines. For each
  line there's a bolt with its sling at the nearest station, and no distance passes the next corner.
  The distance that's worked out for a bolt leads back to the same station.
- *Only tested.* Reading and writing the words and numbers, which uses no floats and no locale. That
  good text is accepted, and that the page's own text gives back the whole route, on drawn routes up
  to the largest size. That a distance has the fewest decimals, and two bolts in one place keep
  their order. Which mistake is given, and its line.

**The picture fits the route.**

- *Proved.* The part of the sketch that's chosen for the picture holds every corner, with room round
  them and beyond the belayer. It's the same size for all routes up to 15.5 m high whose rock is
  within 12.5 m of the sketch's inner side, and whose belayer is within 14 m.

## Speed

These are from the built site in headless Chromium, on four cores with no GPU. A move is the main
thread's time for one move of the pointer, with drawing. A bolt, the belayer and a corner were each
dragged through 40 moves, and the range is of their medians.

| Route | A move | The slowest move |
|-|-|-|
| Tufa roof | 12 to 14 ms | 25 ms |
| Long tufa line | 13 to 18 ms | 32 ms |
| A wavy overhang at every limit: 40 m by 20 m, 60 corners, 24 bolts, a full kit | 77 to 87 ms | 190 ms |
| One of the two costliest of 1,000 drawn routes, with 60 corners and 24 bolts | 150 to 175 ms | 200 ms |

The machine was shared, and at its busiest all of these were up to twice as long: Long tufa line
then took 29 to 37 ms a move, and 82 ms at the slowest. At the limits, dragging is jerky.

The advice is timed from the change of route until it's shown, with folding. A stall is the longest
that the page answered nothing meanwhile.

| Route | All of the advice | The longest stall |
|-|-|-|
| Tufa roof | 0.3 s | under 0.05 s |
| Long tufa line | 0.6 s | under 0.05 s |
| Route A of test/stalls.mjs, with 60 corners and 24 bolts, where no sling helps | 6 to 7 s | 0.2 to 0.3 s |
| The same with short slings and a full kit, which has nine lines | 6 to 7 s | 0.1 to 0.2 s |
| Six of the costliest of 1,100 drawn routes, with every edge sharp | 15 to 34 s | 0.2 to 0.5 s |

Sharp edges that the rope passes close to make both dragging and the advice slower. A browser draws
out the pauses of a tab that's hidden, so the advice can take longer there.

## Stet's parts

It uses the starter's look, data_table, zoomable, code_view, undo, icons, dialog, toasts, tabs,
menus, tooltips and shortcuts, and extra/gestures for a pinch whose first finger picked something
up. It leaves out uploads, since a plan travels in a link or as text, and not in a file.
