# Reviews

## 2027-01-09, at bd79927

Two bugs, and neither gives a wrong figure or loses a route.

**Tried in the built page, in Chromium:** the five examples, 28 odd texts in Measurements, damaged
and repeated links, replacing a route and undoing that, full storage, keys under dialogs, numbers
and signs at five window sizes, and 1,800 random drags, keys and clicks.

**Tried on the rules, built natively:** 16,400 drawn routes up to the limits. Each got a rope and
came back from its text. On those with up to 14 bolts, no spare longer sling that would help was
missed. On 11,200 more, with every edge sharp and a rope at every seventh station, no contact
closer than 34.6 mm went unreported.

The routes are at the end. Paste one into Measurements, with a line break for each semicolon.

### Bugs

1. **The page freezes for 12 seconds while it works out the advice.** Use route A, a 40 m overhang
   with a worst drag of 3.8 kg. README.md says that at the limits the page stalls "for up to about a
   second at a time", and the owner accepted those times. Here it answered nothing for 12.9 s in one
   stretch, to give one line of advice. It froze for 12 s again after one press of a kit button, and
   for at least 9 s on each reload. I tuned A's slings and sharp edges to be slow. Three untuned
   routes of its kind, the worst of 414, froze for 3 to 6 s. Four cores, otherwise idle.
2. **Climb does nothing on its first press** (small). Open Long tufa line, click "Bolt 11" under
   Drag by stage, and start from Blank wall. The leader is shown "At the anchor". Press Climb. They
   should climb from the ground, as they otherwise do from the anchor. Nothing moved until a second
   press.

### For the owner to decide

README.md names these gaps, and each could mislead someone.

- **Advice can bend the rope harder over a sharp edge, and not say so.** On route B, Apply all takes
  the bend over the sharp edge at 6.1 m from 41° to 75°, with the leader at the anchor. The only
  warning is "Heavier at bolt 4".
- **A near miss counts as clear.** On a variant of Tufa roof, the advice clears the sharp edge at
  13.9 m with the rope 37 mm from it, where 35 mm is contact. Nobody measures a cliff that finely.
- **Applying one line at a time can end with other slings than the list gave.** Long tufa line's
  list gives bolt 3 120 cm and bolt 4 180 cm. Pressing Apply eight times leaves them the other way
  round, also at 4.6 kg, so the page no longer matches the notebook.
- **One sling is enough to bring back a bolt with two lines.** Put 120 cm on bolt 3 of Tufa roof,
  and bolt 2 gets "18 → 60" and later "60 → 120". Some bolt was named twice on 15% of 6,500 lightly
  edited examples.
- **The page can say that no longer sling helps when a swap would.** It says so on route C. Take one
  60 cm sling out of the kit, and it offers a swap that lowers 6.1 kg to 5.7 kg.

Two more that README.md doesn't rule out: Escape closes Measurements and drops what was typed, with
no question. And Backspace removes the selected bolt while the Start from menu is open.

I couldn't make small rises add up to 500 g in a list with no warning. Nor did sliding the examples'
bolts along the rock show the jump in drag that README.md gives for a carabiner beside an edge.

### Routes

A:

    corner 0 0; corner 0.6 -0.1; corner 1.3 0.8 sharp; bolt 0.14 180; corner 2 0.8 sharp;
    corner 2.7 1.3; bolt 0.3606 30; corner 3.3 1.7 sharp; corner 4 2 sharp; bolt 0.774 60;
    corner 4.7 2.5; corner 5.4 2.5 sharp; corner 6.1 3 sharp; bolt 0.24 30; corner 6.7 3 sharp;
    corner 7.4 3; corner 8.1 3.8; bolt 0 60; corner 8.8 4; corner 9.4 4 sharp; bolt 0 18;
    corner 10.1 3.9 sharp; corner 10.8 4.5; bolt 0.161 60; corner 11.5 4.9;
    corner 12.2 4.7 sharp; corner 12.8 5.5; bolt 0.076 30; corner 13.5 5.8;
    corner 14.2 5.7 sharp; bolt 0 60; corner 14.9 6.7 sharp; corner 15.5 7.1 sharp;
    bolt 0.457 30; corner 16.2 7.4 sharp; corner 16.9 7.2 sharp; corner 17.6 7.8 sharp;
    bolt 0 30; corner 18.3 8 sharp; corner 18.9 8.7; bolt 0.1414 60; corner 19.6 8.8 sharp;
    corner 20.3 9.3; bolt 0.3536 180; corner 21 9.4; corner 21.6 9.8 sharp; bolt 0.566 60;
    corner 22.3 9.9 sharp; corner 23 10.4 sharp; corner 23.7 10.5 sharp; bolt 0.516 120;
    corner 24.4 11; corner 25 10.9 sharp; bolt 0.283 120; corner 25.7 11; corner 26.4 11.1;
    corner 27.1 11.3 sharp; bolt 0 120; corner 27.7 11.9 sharp; corner 28.4 11.9 sharp;
    bolt 0.344 60; corner 29.1 12.4 sharp; corner 29.8 12.9 sharp; corner 30.5 13.4; bolt 0 30;
    corner 31.1 13.9 sharp; corner 31.8 14; bolt 0.1414 60; corner 32.5 14.1 sharp;
    corner 33.2 14.8 sharp; bolt 0.216 60; corner 33.8 15.2 sharp; corner 34.5 15.1;
    bolt 0.645 60; corner 35.2 15.5; corner 35.9 16.3 sharp; corner 36.6 16.3; bolt 0.2884 18;
    corner 37.2 16.7 sharp; corner 37.9 17.1; bolt 0.43 30; corner 38.6 16.6 sharp;
    corner 39.3 17.5 sharp; corner 40 17.4 sharp; belayer 1.5; kit 6 7 10 3 3

B:

    corner 0 0; corner 2.1 -0.6; bolt 0.973 18; corner 4.5 -0.2; bolt 1.573 18; corner 6.4 1;
    bolt 1.2 180; corner 7.3 2.2; corner 6.1 2.8 sharp; corner 7.9 3.4; bolt 1.19 18;
    corner 8.7 4.9; corner 7.9 5.4; corner 9.1 5.9; bolt 0.585 18; corner 9.5 7;
    corner 8.6 7.6 sharp; corner 10 8.1; bolt 0.865 18; corner 10.8 9.3; bolt 1.539 60;
    corner 12.7 9; corner 14.8 9.6; belayer 1.9; kit 6 2 1 0 1

C:

    corner 0 0; corner 1.937 1.43; corner 5 2.384; bolt 3.79 60; bolt 5.85 180;
    corner 10.64 -0.164 sharp; bolt 2.7 30; corner 8.379 3.064; bolt 3.12 60; bolt 5.345 180;
    corner 13.988 1.033; corner 15.5 4.816 sharp; belayer 4.297; kit 3 4 3 0 2

## 2027-01-09, second review, at 1163ef2

Two more bugs. The code hasn't changed since the review above, so its two still stand.

**Tried in the built page, in Chromium:** pinches and swipes with emulated touch, phones either way
up, dark mode, sorted tables, a drag let go outside the picture, Undo after the focus is lost, links
that were re-encoded or break a plan's rules, and a second tab while the first is open, frozen or
gone back to.

**Tried on the rules, built natively:** 46,700 routes in round numbers, with flat roofs and bolts on
corners, as people would type them. Each got a rope. On 6,000 of them, with every edge sharp and a
rope at every station, no contact under 35 mm was missing from its stage. On 3,000, no spare longer
sling that would help was missed. On 6,700 drawn routes and edited examples, going through
Measurements changed no drag, and each stage was within 1% of a separate sum over its rope's bends.

### Bugs

1. **Pinching to zoom on the rock changes the route.** On a 390 by 800 touch screen, open Tufa roof.
   Put one finger in the open air, 80 pixels out from the ledge at 4 m, then a second on that ledge,
   and spread them. The picture should zoom and the route stay as it was, as happens with both
   fingers in the air. It didn't zoom. A seventh bolt was added, the worst drag went from 9.0 to
   11.4 kg, and that was saved with no message. Undo takes it back, but not after a reload. Of 40
   pinches centered on corners of Tufa roof and Long tufa line, with the fingers 80 pixels apart,
   37 changed the saved route and 3 zoomed. Those include ones where the first finger lands on the
   rock, and there a test asks that the second be ignored.
2. **Advice says it clears "the sharp edge at 5.0 m", and the rope still rubs a sharp edge at
   5.0 m** (small). Use route D, a tufa with a flat bottom and two sharp corners. A reader should be
   able to tell which edge is meant, and that one is left, since the advice is copied into a
   notebook. The report has the same line twice: "At 5.0 m, first on the way to bolt 2". The only
   suggestion says "Clears the sharp edge at 5.0 m", and after Apply the report still has that line.

### For the owner to decide

- **The drag between clips can be well over the worst that's listed.** Ledges leads with 14.6 kg,
  and the slider shows 19.5 kg on the way to the anchor. It was over a quarter higher on 19% of
  2,900 edited examples, and 74% at most. Following all the advice never made that peak worse.
- **The jump for a carabiner beside an edge can be had on an example.** On Stalactite cave, move
  bolt 4's line to after `corner 8.7 4.9`. `bolt 0.342 60` gives 18.3 kg, and `bolt 0.343 60` gives
  16.3 kg. On the routes in round numbers, moving corners by a millimeter took one stage from 2.4
  to 0.9 kg, which is a larger share than README.md's worst.
- **"Undo brings back what you had" can stop being true.** Edit a route, and start from an example.
  Then open a link in a second tab. It asks nothing, both tabs show the link's route, and neither
  can undo to yours. The arrow keys can lose it too: each repeat of a held key is one of Undo's 200
  steps.
- **A swipe on the picture doesn't scroll the page,** though on a phone the picture fills most of
  the screen. One that starts on the rock's face adds a bolt.

### Routes

D:

    corner 0 0; bolt 5.5; corner 6 0; corner 6 1; corner 5 1 sharp; corner 5 1.5 sharp; bolt 1;
    corner 10 1.5; belayer 1.5; kit 2 0 0 1 0
