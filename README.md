# Climbing Rope Drag

A web page for planning a bolted route on steep limestone. Sketch the cliff from the side, drag its
bolts, and see how each bend adds to the drag and where a longer sling would help. It estimates
friction, and says nothing about whether a bolt, a sling or a fall is safe.

It's written in Stet, whose pages are experimental, and it has only been tried in Chromium.

    stet run --watch    # serves it at http://127.0.0.1:8080, with Node 22.15 or later
    stet test           # runs the tests, most of the page's in Chromium
    stet prove          # proves the claims
    stet release        # writes the site to site/dist

## Using it

- **Place bolts.** Drag a bolt along the rock, click the face to add one, and pick its sling in the
  list. The belayer can be dragged too.
- **Shape the rock.** Drag corners into ledges, roofs and stalactites, and mark the sharp ones.
- **Read the rope.** It turns from green to red as the pull builds, and its bends are labeled with
  what they add. **Climb**, or the slider, takes the leader up the route.
- **Take the advice.** Each suggestion builds on those above it. Point at one to see its rope.

The plan is saved in the browser, and **Copy link** puts all of it in a link. **How it works** has
the keys.

## Choices where the brief is silent

- An *edge* is a corner of the profile. *Contact* is the rope or a sling coming within 35 mm of it.
- A *stage* ends where the leader pulls up rope to clip a bolt or the anchor. The drag that a
  suggestion has to lower is the worst of the stages, so another stage may get a little heavier.
- The pull is 500 g at the belay and 60 g for each meter lifted. A bend multiplies it by e^μθ, with
  μ = 0.2 on a carabiner and 0.55 on rock. These are round figures, and weren't measured.
- A sling is 18, 30, 60, 120 or 180 cm from bolt to rope. It's never cut, doubled or chained, and
  bolts can only have slings that the kit has.
- Bolts are clipped in their order along the face, so dragging one past another renumbers them.
- Advice is found one change at a time, so it may not be the best use of the whole kit.
- The sketch holds a 15.5 m cliff with 40 corners and 16 bolts. At that many, dragging is jerky and
  the advice takes some seconds.

## The rules, and how they're kept

The rules are in site/src/rules, which has no state and no views.

**The rope passes through the clips in order, and never through rock.** This is checked on every
call. The search that pulls the rope taut only proposes a line, and it's proved that whatever passes
the check runs from the belayer to the leader through each clip in order, stretches no sling, and
has no point of rope or sling on the rock's outline. If no line passed, the page would say so and
show no figures. These are only tested: that a line always does pass, that it's the shortest, that
it starts outside the rock, and where a bolt, the leader and the outline are put.

**Suggestions use only whole slings from the kit, and each lowers the drag.** It's proved that no
plan has more slings of a length on its bolts than its kit has. Each suggestion is checked by
working out the whole climb again, and it's proved that one that's offered makes just the change
that it names, lowers the computed worst drag by at least 0.1 kg, and brings no new sharp edge into
contact. The drag's arithmetic is only tested, and so is that a sling which would help gets found.

**Any contact with a sharp edge is reported.** The leader is followed up the face in steps: at every
corner, before and after every clip, and about every 20 cm between, or more on a face that's over
40 m long. Those are the only ropes that the page draws. It's proved that a climb's list of sharp
edges has just those that the rope or a sling touches at any step, at any point along its length.
That no contact falls wholly between two steps is only tested, for a rope that bends over the edge.
A rope that passes within 35 mm for less than a step, without bending, can be missed. Sorting the
contacts into stages is only tested.

Nothing that the page draws or does is proved. Page tests read back its figures and drawings, and
try dragging, touch, keys, Undo, two tabs and links.

## Stet's parts

It uses the starter's look, data_table, zoomable, undo, icons, dialog, toasts, tabs, menus, tooltips
and shortcuts. It leaves out extra/gestures, since Zoomable already pans and zooms and a handle only
needs one pointer, and uploads, since a plan travels in a link and not in a file.
