# Climbing Rope Drag

This web page is for planning a bolted route on steep limestone. You sketch the cliff from the side
and place its bolts. The page pulls the rope taut, shows how each bend adds to the drag, reports the
sharp edges that the rope touches, and says where a longer sling would help. It estimates friction,
and says nothing about whether a bolt, a sling or a fall is safe.

## Plan a route

You need Stet and Node 22.15 or later. Run this in the project's folder, and open
http://127.0.0.1:8080.

    stet run --watch

The page opens on an example. Press **Measurements**, paste these lines over its text, and press
**Use these**.

```
corner 0 0
bolt 3
corner 5 0
bolt 0.5
corner 5.5 2 sharp
bolt 2
corner 12 2
kit 3 0 1 1 0
```

That's a 5 m wall, a roof that juts out 2 m to a sharp lip, and a wall up to the anchor at 12 m. It
has three bolts with 18 cm slings, and the kit has a 60 cm and a 120 cm sling to spare.

1. Under **Drag by stage**, the drags from the ground up are 0.6, 0.8, 2.0 and 2.4 kg. The worst of
   them is the large figure at the top.
2. Below that figure, the sharp lip is reported as "At 5.5 m, first on the way to bolt 3".
3. The advice is "Bolt 2: 18 → 120 cm" at 1.7 kg, and "Then bolt 1: 18 → 60 cm" at 1.5 kg. Point at
   either line to see its rope.
4. Press **Apply all**. The worst drag is now 1.5 kg. The sharp lip is still reported, so try
   dragging a bolt next.

## What's proved, in short

The page lays a rope at many *steps* of the leader's climb, and draws only those. Stet proves these
things of what it works out, for every route.

- Each rope passes through the clips in order, and never meets the rock's outline.
- Each suggestion uses whole slings from the kit, lowers the computed worst drag by at least 0.1 kg,
  and brings no new sharp edge into any stage of the climb.
- Every contact with a sharp edge at one of the steps is listed.
- Measurements that are refused change nothing.

The first two are checked on every call, and what's proved is that nothing gets round the checks.
It's only tested that a rope can always be laid, that it takes the shortest way, that its drag is
right, that a helpful spare sling is found, and that no contact is missed between steps. So is all
that's then shown or saved, including the figures and notes on the screen, the Apply buttons,
dragging, touch, keys, Undo, two tabs and links. [The detail](#whats-proved-in-detail) comes after
the rules and [the limits](#limits).

## Using the page

- **Place bolts** lets you drag a bolt along the rock, click the face to add one, and pick its sling
  in the list. The belayer can be dragged too.
- **Shape the rock** lets you drag corners into ledges, roofs and stalactites, and mark sharp ones.
- The rope turns from green to red as the pull builds, and its bends are labeled with what they add.
- **Climb**, or the slider, takes the leader up the route. If they're shown at the anchor, Climb
  starts them from the ground.
- Two fingers on the picture zoom and pan, wherever they land and with either tool. A second finger
  takes back whatever the first had added or moved, and no finger edits again until all have lifted.
- **How it works** lists the keys.

The plan is saved in the browser, and **Copy link** puts all of it in a link. A link or an example
asks before it replaces a route of your own. If the saved route can't be read, the page opens on an
example and says so, until you dismiss that, or change or open a route. The unreadable text stays
where it is, so the next visit says so too, until a save moves it to the key "plan.unread".

## The rules

### The route and its drag

- The sketch is 40 m high and 20 m wide, with 2 m more for the belayer. It holds 60 corners and 24
  bolts, and the kit holds 30 slings of each length.
- Each side of the profile has 1,000 *stations*, and a bolt or the leader is always at one.
- A sling is 18, 30, 60, 120 or 180 cm from bolt to rope. It's never cut, doubled or chained, and
  bolts can only have slings that the kit has.
- Bolts are clipped in their order along the face, so dragging one past another renumbers them. A
  bolt is clipped once it has been passed, so two in one place are clipped together.
- The belayer steps back from the cliff, 10 cm at a time, until all of their figure is clear of the
  rock and there are 30 cm in front of their hands.
- A *stage* ends where the leader pulls up rope to clip a bolt or the anchor. The *worst drag* is
  the most at the end of any stage.
- The pull is 500 g at the belay and 60 g for each meter lifted. A bend multiplies it by e^μθ, with
  μ = 0.2 on a carabiner and 0.55 on rock.
- Bends within 15 mm of each other count as one, on rock if either is. The rope doesn't bend within
  15 mm of its ends.
- An *edge* is a corner of the profile. *Contact* is the rope or a sling coming within 35 mm of it.
- An edge is named by its height. Where the heights of two or more sharp edges read the same,
  touched or not, each is followed by its corner's number, as in "5.0 m (corner 4)". Corners count
  from 1 at the foot.

### The advice

- Each suggestion builds on those above it, and has to keep three rules. Its sling is in the kit,
  it lowers the worst drag by at least 0.1 kg, and each stage then touches only the sharp edges that
  it touched just before. A change that breaks one is passed over, however much drag it saves.
- If a suggestion makes any stage 500 g heavier or more, it says so, as in "Heavier at bolt 5:
  4.5 kg → 7.4 kg". It names the stage that rises most, or the earliest on a tie, against the route
  as the suggestions above it leave it. Warnings have no effect on which suggestions are chosen.
- The search finds one change at a time. It tries a swap where the kit has no spare of the longer
  sling, or last of all if the spare was passed over for a sharp edge.
- The search starts over whenever the route changes, so after one line is applied the rest may
  differ. The page goes on answering within about a second meanwhile.
- A suggestion's rope is laid where the leader is shown.

The search may change a bolt's sling more than once, so its list is *folded* before it's shown, to
give each bolt one line wherever it can.

- A bolt's one line stands where the search first named it, and goes straight from the sling that it
  has to the one that it ends up with. If those are the same, it has no line.
- A swap names both of its bolts, and stays as it is if neither has another line. Otherwise each
  bolt gets its own line, so a line that's no swap may give a shorter sling.
- A line's drag, notes, rope and button go by the folded list, with the lines above it followed.
- A bolt keeps its separate lines if folding them would break one of the three rules, and the other
  bolts are still folded. So with 180 cm on bolt 6 of Long tufa line, that bolt swaps with bolt 4
  and then gets 30 cm. This is rare with short slings on the bolts and the examples' kit, and common
  with long ones already hung.
- Where two lines of their own would break a rule, two other ways are tried. If they're next to each
  other and just trade slings, they become one swap. Or the bolt that gave its sling up in a swap
  goes before the one that took it.
- All the bolts are tried at once, then those that swaps tie together, then each swap's two, and
  then each alone, until none of those folds. Other combinations aren't tried.

### The picture

- The picture fits the route and its belayer, with room to drag them further. It's fitted again when
  a drag ends, and never during one. Whatever fits in 15.5 by 11.9 m, with the belayer up to 13.4 m
  from the innermost corner, has the same scale, and any route can be zoomed as close.
- A bolt's number moves aside if it would cover another or a sharp edge's warning sign, or be
  outside the picture. A bend's label is left to the list of bends if there's no room for it, until
  the picture is zoomed.
- Where a press is within reach of both the rock and the belayer, the nearer one gets it.

### Measurements

**Measurements** shows the route as text, to edit, copy or paste over. Lines are in climbing order,
and in meters. Spaces or tabs separate words, and blank lines and capital letters make no
difference. Numbers are read to six decimals, and a decimal comma reads as a point.

| Line | Meaning |
|-|-|
| `corner HEIGHT OUT`, then `sharp` if it is | OUT is from the foot, and is negative behind it. The first is `corner 0 0`, and the last is the anchor. |
| `bolt DISTANCE SLING` | DISTANCE is along the rock from the last corner listed, and can't pass the next. SLING is in centimeters, and is 18 if it's left out. |
| `belayer OUT` | It comes at most once, and OUT is 1.5 without it. The belayer steps back from rock as usual. |
| `kit` and five counts | It comes at most once, with the shortest sling first. Without it, the kit stays as it is. |

- **Use these** replaces the route, as one Undo step. Closing changes nothing. Nor does using text
  that wasn't edited, or that still describes the same route.
- While the text differs from what the dialog opened with, Escape leaves it open, and says "Press
  Use these to keep your changes, or Close to drop them." Otherwise Escape closes it. A click
  outside never does.
- Corners and the belayer go to the nearest millimeter, with a half going away from zero, and the
  limits apply to that. A bolt goes to the nearest station, or the later one on a tie. Bolts are
  sorted along the face, and two at one station keep their written order.
- The innermost corner is put 2.4 m from the sketch's side. The route slides in from there if it
  must, to leave as much room outside it as inside. So where it goes depends on the text alone.
- The page refuses a line that it can't read, anything over a limit, rock that dragging wouldn't
  allow, and more slings than the kit has. It never mends a measurement. It gives one mistake at a
  time, with its line, counting blank ones, and keeps the text. For unsound rock, that's the first
  corner at which the rock so far is unsound.
- The text that the page writes gives exactly that route. It has every bolt's sling, then the
  belayer where they stand, then the kit. Each number has the fewest decimals that bring back the
  same place. A bolt on a corner is after it, at 0.

## Limits

### Of the figures

- The weights and the friction are round figures, and weren't measured.
- The drag between clips can exceed the worst drag. Ledges leads with 14.6 kg, and the slider shows
  19.5 kg on the way to the anchor.
- Where a carabiner is right beside an edge, a millimeter can tip the rule about bends within 15 mm.
  At the worst that was seen, that took a stage from 6.3 to 12.9 kg.
- Rounding to whole millimeters can make a rope about 5 mm longer than the shortest, which was the
  most on 370,000 drawn routes.
- A near miss of a sharp edge isn't reported, and since a rope is placed to within a few
  millimeters, an edge that's right at 35 mm may or may not be. The tests ask for 33 mm. On the
  longest side that the sketch holds, the stations are 45 mm apart.
- The drag stops counting at a billion kilograms, which a saw blade of 60 corners can reach. Such a
  route gets no advice.
- If a rope couldn't be laid, the page would say so and show no figures.

### Of the advice

- It may not be the best use of the whole kit. A shorter sling can lower the drag too, but the
  search only tries one in a swap. A swap that would help can be missed when the kit has a spare of
  that sling, and the page may then say that no longer sling helps.
- It only has to lower the worst drag, so another stage may get heavier. Rises of under 500 g can
  add up over several suggestions with no warning.
- The rope may rub for longer or bend harder on a sharp edge that a stage already lists, and nothing
  says so.

### Of the page

- Stet's pages are experimental, and this one has only been tried in Chromium.
- Undo keeps 200 steps, and each repeat of a held arrow key is one. It's lost when another tab
  changes the route.
- Backspace removes the selected bolt even while the Start from menu is open.
- A drag stops at the sketch's sides. To use its whole width, drag the innermost corner in too, or
  type the route.
- The belayer can step past a spot with less than 10 cm to spare, unless they're dragged right to
  it.
- A swipe on the picture doesn't scroll the page.
- A finger on one of the zoom buttons counts as a second one, but may not pinch.
- With no spare sling, a pinch whose first finger lands on the rock's face says "There's no spare
  sling for that." It still zooms, and changes nothing.
- On the largest routes, dragging is jerky and the advice can take half a minute. Sharp edges that
  the rope passes close to make both slower, and the advice can take longer in a hidden tab.

## What's proved, in detail

**The rope**

- It's proved that each rope runs from the belayer to the leader through just the bolts that they've
  passed, in order and each with its own sling. Neither it nor a sling touches the rock's outline,
  and no sling is stretched, with each straight piece measured in whole millimeters.
- Telling air from rock where the rope starts is only tested. So is where the bolts, the leader and
  the belayer are put, and that the belayer's figure is clear of the rock.

**The drag**

- It's proved that a stage's drag is the one that's computed for the rope at its own bolt. Each bend
  that's counted is on that rope, and none is measured from a stretch under 15 mm.
- That the drag is right and leaves out no bend is only tested, against a plain model and cases
  worked by hand.

**Sharp edges**

- It's proved that an edge is listed, for the climb and for each stage, just when there's contact at
  a step, and that no two sharp edges get the same name.
- It's proved that the steps go from the foot to the anchor, with one at every corner. There's one
  just before and just after every clip, and every *swing* that was found, where the leader pulls in
  or hangs out in a crack. The stations between two steps span 20 cm at most, or a 200th of a face
  that's over 40 m long. Steps are added until every sharp edge in the area that the rope is
  estimated to sweep is listed for the stage, or no station is skipped.
- Finding the swings, and that the rope stays in that area, are only tested, against a rope laid at
  every station. Which names have a number is only tested too.

**The advice**

- It's proved that each line keeps the three rules, makes just the change that it names, and has the
  figures of the changed route and just the warning that's due. No stage gains a sharp edge however
  many lines are followed, and the bolts never have more slings than the kit.
- Each fold is checked too, so it's proved that the folded list ends with the search's slings and is
  never longer. A list that names no bolt twice is unchanged.
- It's proved that one turn of the search or of folding works out one whole climb at most, and that
  a turn of the search makes 24 quick estimates at most.
- That anything is folded at all, and where its line stands, are only tested, against a plain model.
  That the page pauses between turns and starts over, and how long a turn takes, are only
  tested too.

**Measurements**

- It's proved that accepted text replaces the route only with the one that it gave. That has just
  the corners, sharp edges and kit that were read, and the belayer where they were put, before they
  step back. It has as many bolts as there are bolt lines, and each line has a bolt with its sling
  at the nearest station, never past the next corner. The distance that's worked out for a bolt
  leads back to the same station.
- Reading and writing the words and numbers, which uses no floats and no locale, is only tested. So
  are the other rules of Measurements, including that good text is accepted and that the page's own
  text gives back the whole route.

**The picture**

- It's proved that the part of the sketch that's chosen for it holds every corner, with room round
  them and beyond the belayer. It's the same size for all routes up to 15.5 m high whose rock is
  within 12.5 m of the sketch's inner side, and whose belayer is within 14 m.

## Working on the code

    stet test           # runs the tests, most of the page's in Chromium
    stet test --scripts # also times the built page on two routes at the limits
    stet prove          # proves the claims
    stet release        # writes the site to site/dist

The rules are in site/src/rules, which has no state and no views. `Rope.checked` decides what counts
as a rope, `Climb.of` follows the leader, and `Advice.try_change` decides what joins the advice. The
page's state is in site/src, and its views are in site/src/picture and site/src/panels.

Tests are beside the code that they test, and share the helpers in pages.tests and
rules/fixtures.tests. Spec functions, lemmas, the tests' plain models and the figures in claims may
look like copies of the code. Keep them apart from it, since one slip would otherwise change both.

Of Stet's parts, the page uses the starter's look, data_table, zoomable, code_view, undo, icons,
dialog, toasts, tabs, menus, tooltips and shortcuts, and extra/gestures for a pinch whose first
finger picked something up. It leaves out uploads, since a plan travels in a link or as text.

### Speed

These times are from the built site in headless Chromium, on four shared cores with no GPU. A move
is the main thread's time for one move of a drag, with drawing, and took two or three times as long
when the machine was busiest. A stall is the longest that the page answered nothing while it worked
out the advice.

| Route | A median move | The slowest | The advice | A stall |
|-|-|-|-|-|
| Tufa roof | 12-14 ms | 25 ms | 0.3 s | under 0.05 s |
| Long tufa line | 13-18 ms | 32 ms | 0.6 s | under 0.05 s |
| A wavy overhang at every limit | 77-87 ms | 190 ms | | |
| One of the costliest of 1,000 drawn routes | 150-175 ms | 200 ms | | |
| The two routes of test/stalls.mjs | | | 6-7 s | 0.1-0.3 s |
| Six of the costliest of 1,100, with every edge sharp | | | 15-34 s | 0.2-0.5 s |
