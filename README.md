# Beam Force Diagrams

This page helps engineering students get a feel for beams. You drag supports and loads along a beam,
which may overhang or be built into a wall. As you drag, the page works out the reactions, draws the
shear, the bending moment and the bent shape, and gives a formula for each stretch. It marks the
greatest moment, and every place where sagging turns to arching.

## Starting it

The page is written in Stet, whose pages are experimental. It has no server, and has only been tried
in Chromium. Run the first of these commands in this folder, and open the address that it prints.

    stet run --watch       # serves the page
    stet prove             # proves the claims
    stet test --scripts    # runs the tests, which need Chromium and Python 3
    stet release           # writes the site to site/dist

## Solving a beam

Drag a support, an arrow, a couple, a corner or the whole spread load, and watch the answers follow.
To copy a problem from a book, type its numbers into the fields, and compare your working with the
two tables. Point at a diagram to cut the beam there, and see the shear and the moment inside it.
**Examples** has the classic beams, and **Puzzles** has five goals to reach by feel.

Positions are measured from the left end. Loads are positive downward, and couples counterclockwise.
Sagging is positive, and the shear is the sum of the upward forces left of a cut. The beam itself
weighs nothing.

### A worked example

An 8 m beam rests on supports at 0 and 6 m. It carries 4 kN/m between them, and 6 kN at its free end.
Press Enter after each number that you type.

1. Open **Examples**, and choose **A bare beam**. Its supports are already at 0 and 6 m.
2. Type `8` as the **Length**.
3. Click **Add** beside **Point loads**. In the row for Load 1, type `6` for kN and `8` for m.
4. Click **Add** beside **Spread load**. For Corner 1, type `4` for kN/m and `0` for m. For Corner 2,
   type `4` and `6`.

The results now say that A gives **10 kN up** and B gives **20 kN up**. The greatest moment is
**12.5 kN·m, sagging at 2.5 m**, and the bend turns from **sagging to arching at 5 m**. The formulas are:

| Stretch | Shear V, kN | Moment M, kN·m |
|-|-|-|
| 0 to 6 m | −4x + 10 | −2x² + 10x |
| 6 to 8 m | 6 | 6x − 48 |

Now drag B left to 4 m. A gives **0 kN** and turns amber, since it carries nothing. Drag B any further,
and A turns red, because it would have to pull down.

## What's proved, and what's only tested

The reactions and the formulas are worked out in whole numbers and fractions, with no rounding.
**These rules are proved** for every beam within [the limits](#limits), and so are the finer rules
below that are marked as proved.

- The reactions balance the loads and the couples exactly, in force and in moment about any point.
  That counts a wall's moment, and a support that isn't there gives nothing.
- A or B counts as pulling down exactly when the loads and couples would tip the beam off it. A wall
  does exactly when the loads add up to a lift.
- The stretches run from one end of the beam to the other, without gaps or overlaps. None has a
  support, a point load, a couple or a corner inside it.
- At every micrometer, a stretch's formulas give exactly the shear and the moment of the loads,
  couples and reactions to the left. No shear or moment is left over beyond either end.
- The formulas give the greatest moment at a listed place, and no greater one at any micrometer, on
  either side of a jump. No place is listed just when the moment is zero at every micrometer.
- The listed turns are exactly the places where sagging turns to arching or back, in order, to the
  micrometer.
- Working out a beam always ends with an answer. Nothing in it, or in making a cut, overflows.

The proofs take two things as given. One is what the shear and the moment mean, as
statics/section.stet defines them. The other is that Simpson's rule is exact for a load whose outline
is straight.

The proofs cover the answers that are worked out, and not how the page shows them. **Everything else is
only tested,** and that includes the following.

- The formulas agree with textbook cases, and on generated beams with a separate model that cuts from
  the other side. That's the only check of the definitions in section.stet.
- A drag, a key or an entry does what was asked, and adding or removing a load leaves the rest alone.
  Undo, links, warnings and the verdict on a puzzle work as they should.
- Numbers and formulas are written correctly, and without overflowing. So is the table of the balance,
  which works out its own forces, moments and totals.
- The curves, the marks and the colors follow the answers. So does the bent shape, which is worked out
  in floats and takes the stiffness to be even.
- The words in the figures are clear of each other. Generated beams are tested at any width with an
  estimate of each text's size, and some are measured in Chromium.

Two things are checked as the page runs. A link is refused if its beam isn't within the limits. Moving
a part that isn't there, or cutting beyond the beam's end, would stop with an error.

## The finer rules

A rule here is only tested, unless its item begins with "Proved".

### Supports

- A pin and a roller hold the beam, or else a wall at either end. A wall replaces A and B, and gives a
  force and a moment. The balance takes moments about it.
- **Proved:** Choosing what holds the beam changes neither its length nor any load or couple. Going
  back from a wall puts A and B at the two ends.
- **Proved:** A or B counts as light exactly when the exact size of its force is at most a twentieth of
  the other's, and the other's isn't zero. So it depends only on the beam. They're never both light, and
  a wall never is.
- A light support is amber in both figures and in the results, and has "light" under its force. An
  amber note takes the green one's place, and says that it carries almost nothing, or nothing if
  that's exact.
- A support or a wall that pulls down is always red, with "pulls down" and a red note. Lightness never
  hides that, since even a slight pull tips a beam that isn't anchored. So a light support that pulls
  down stays red and has both words, and the amber note comes after any red one.

### Jumps, peaks and turns

- **Proved:** Inside the beam, the moment drops from left to right by exactly the sum of the couples at
  a place, and jumps nowhere else. The shear jumps by exactly the forces at a place, so no couple
  makes it jump.
- **Proved:** A cut gives the exact shear and moment, on both sides of a jump. At an end, it only gives
  the moment within the beam.
- Only that side of an end counts for the greatest moment too, so a wall's moment may exceed it.
- **Proved:** A peak, which is a place that has the greatest moment, has that moment all along it, and
  sags or arches as it says. Every place that ties is listed once, in one piece, from left to right.
  If both sides of a jump tie, both are listed, with the left first.
- **Proved:** A peak is "just left of" or "just right of" a place exactly when it's a single point inside
  the beam, and the moment jumps there. It's on the higher side if it sags, and the lower if it arches.
- **Proved:** A jump between sagging and arching is a turn, and a moment that only touches zero isn't.
  Each length that counts as sagging or arching does so all the way along.

### Dragging and keys

- A press on a knob or a support's letter that's in view takes that part. Anywhere else, it takes the
  nearest part that's in reach, or else the spread load's shading.
- Of parts that are drawn on top of each other, a press takes the top one. If that's B or a corner that
  can't go left, a pull to the left takes the one underneath.
- An arrow that's pulled through the beam pushes up. A couple is handled as a point load is, and its
  knob goes up for counterclockwise and down for clockwise, in steps of 0.5 kN·m.
- **Proved:** Moving a part changes nothing but its place, and resizing one changes nothing but its size.
  Those changes, adding or removing a part and changing the length all give a beam within the limits.
- A part that's pressed or dragged gets the focus, even one from under its neighbor or from a plus. It
  then takes the arrow keys, Home, End and Delete, and Shift makes an arrow take ten steps.
- **Proved:** An arrow key's next stop for the cut on a diagram is the nearest 0.1 m or end of a stretch
  in that direction.
- Escape cancels a drag. Ctrl+Z undoes and Ctrl+Shift+Z redoes, but in a field whose number is half
  typed, they only change the typing.

### Adding parts, and changing the length

- A new load or couple goes in the middle of the widest stretch, rounded down to 0.1 m. A new couple is
  10 kN·m.
- A plus on the outline is drawn where a new corner will go, and can be clicked or pulled out. Add puts
  the corner on the widest piece of the outline.
- **Proved:** A new corner takes the place nearest its piece's middle where the outline passes through a
  whole 0.01 m and a whole 0.1 kN/m, or the left one of two. Adding it, by Add or a click, changes no
  other part, and gives a warning exactly when it changes the spread load.
- If a piece has no such place, the corner goes in the middle and is rounded down. It gives no warning
  once it has been pulled anywhere else.
- A shorter length moves whatever no longer fits, and a longer one moves a wall at the right. The
  spread load is squeezed and not cut off, so its shape and its weight can change.
- **Proved:** A new length keeps every point load, couple and corner, with its size. If a typed length
  moves a support, a wall, a load, a couple or a corner, its warning has that part's name in it.
- That one warning names only the parts that moved, and never lets "Corner 10" stand for "Corner 1". It
  also says when the length was rounded or limited.
- A warning stays for 5 s, and a long one for longer. One that offers Undo goes as soon as its change is
  undone. It stays up after a later change, which Undo then takes back first.

### Puzzles and links

- Undo and Redo bring each beam back with the puzzle's card that it last had. A card that comes or goes
  while the beam stays the same isn't a step to undo.
- **Proved:** A wall or any couple counts as altering a puzzle, so it can't solve one.
- A new corner, or a load that's removed and put back, can alter a puzzle though the loading is the same.
- The address holds the beam, so a link shares it and a reload keeps it, though without the puzzle or
  the undo history. A drag gets there when it ends, and a key that's held down 0.2 s after it stops.

### Words and numbers

- In a crowded figure, the supports' words come first, then the labels of point loads and couples, and
  then the corners'.
- A support's words are its force, "pulls down" and "light". They're always clear of arrows, knobs and
  labels, and so are a wall's. They go under the support, or else in a clear place nearby. If they have
  no other room, they go on one line above the ruler, and shrink to fit it.
- If A's or B's words have moved, or the two are close, they begin with its letter, as in "A: 40 kN".
- A point load's or a couple's label steps aside from whatever is in its way, even across the beam, and
  is only left out if it has no clear place at all. If it isn't plain whose it is, a thin line leads to
  its knob. Equal loads at one place share a label with their count, as in "2 × 10 kN".
- A corner's label may overlap an arrow, and is left out if it would cover another label.
- The shear diagram always has the numbers of its highest positive and its lowest negative value, each
  at a place that has that value. Any other number on a diagram is left out if it would cover another.
- Each curve on a diagram is a Bézier curve of its formula, and isn't sampled.
- A formula in decimals is within 0.004 of the exact one. Halves are rounded away from zero.

## Limits

The beam is 1 to 20 m long, and A stays at least 0.1 m left of B. It takes six point loads of up to
100 kN either way, and four couples of up to 500 kN·m either way. It takes one spread load with up to
ten corners, which presses down by up to 50 kN/m. Positions are kept to 0.01 m, forces to 0.001 kN,
couples to 0.001 kN·m and intensities to 0.1 kN/m.

- Peaks and turns are found to the micrometer, so a bend that comes and goes between two micrometers
  makes no turn.
- A crest, which is the top of a curve in the moment diagram, may fall between two micrometers. It's
  then read at one of them, so the true greatest moment may be higher by a hair, which is at most
  2.5 × 10⁻¹¹ kN·m. A crest that's lower by up to that hair may be listed as a tie, and a moment that's
  within it of a half is rounded as the half would be.
- Reactions are mostly rounded to 0.01 kN, so very small ones may seem not to balance their loads.
- On a phone that's under 360 pixels wide, a field may cut its number short.

## The code

The code is in site/src, and app.stet puts the page together.

| Where | What's there |
|-|-|
| statics/ | The beam, its statics and their claims. The page reads its answers from an `Analysis` and a `Cut`. The longer proofs are in lemmas/ |
| editing/ | What each drag, key or entry does to a beam, and the links, examples and puzzles |
| words/ | Numbers, formulas, notes and the balance as text |
| timeline.stet | The beam and the puzzle as they are now, and the steps to undo |
| dragging.stet, bench.stet | Changing those by a drag, and in every other way. The views read the beam and its analysis from the bench |
| scaling.stet, probe.stet, address.stet, warnings.stet | The rest of the state: the figures' scales, the cut, the address and the warnings |
| commands.stet, focus.stet | The keys that work all over the page, and which part takes the rest |
| drawing/ | The figures. In the beam's, shapes.stet has the sizes, scene.stet the places, stack.stet what covers what, and targets.stet what a press takes |
| drawing/lettering/ | Where the words and labels go. Begin at layout.stet, which gives the order |
| panels/ | The results, the fields, the tables and the rest of the page |
| testing/ | The gestures, readers and beams that the page tests share |

Tests are in .tests files beside the code. Their generated beams come from statics/samples.tests and
drawing/crowds.tests. The spec functions and statics/model.tests repeat some of the code on purpose, so
that one slip can't change both. A page test can't read a color, so test/colors.py, at the top of the
project, checks the supports' colors on the built site.

The page uses Stet's look, icons, data table, undo, menus, toasts, tooltips and shortcuts. It leaves
extra/zoomable and extra/gestures, which pan and zoom a whole picture, since here the beam always
fits and a drag moves one part of it. It also leaves widgets/range_slider, since the two supports have
to be drawn in the figure, among the loads.
