# Beam Force Diagrams

A page for getting a feel for beams. Drag two supports, point loads, couples and the corners of a
spread load along a beam that may overhang, or build it into a wall. The reactions, the shear and
moment diagrams, the bent shape and a formula for each stretch all follow as you go.

It's written in Stet, whose pages are experimental. It has no server, and has only been tried in
Chromium.

    stet run --watch    # serves the page, and prints its address
    stet prove          # proves the claims
    stet test           # runs the tests, some of them in Chromium
    stet release        # writes the site to site/dist

## Using it

- **Drag** a support, an arrow, a couple, a corner or the whole spread load. An arrow that's pulled
  through the beam pushes up, and a plus on the outline pulls out into a new corner. Escape cancels a
  drag.
- **A press** on a knob or a support's letter that's in view takes that part. Anywhere else it takes
  the nearest part that's in reach, or else the spread load's shading. Of parts that are drawn on top
  of each other it takes the top one, but if that's B or a corner that can't go left, a pull to the
  left takes the one underneath.
- **Hold the beam** by a pin and a roller, or by a wall at either end. A wall replaces A and B, and
  gives a force and a moment. It's flagged if it pulls down, and the balance takes moments about it.
  Going back puts A and B at the two ends. Choosing never changes the length or a load.
- **A light support** is amber in both figures and in the results, and has "light" under its force.
  A or B is light when the exact size of its force is at most a twentieth of the other's. If both are
  zero, neither is, and a wall never is. An amber note takes the green one's place, and says that it
  carries almost nothing, or nothing if that's exact.
- **A support that pulls down is always flagged,** in red, with "pulls down" and a red note. Lightness
  never hides that, since even a slight pull tips a beam that isn't anchored. So the amber note comes
  after any red one, and a light support that pulls down stays red, with both words under its force.
- **A support's words,** which are its force, "pulls down" and "light", are always clear of arrows,
  knobs and labels. They're under it, or else in a clear place nearby. If they've moved, or A and B are
  close together, they begin with its letter, as in "A: 40 kN". A wall's words keep clear too.
- **A couple** is handled as a point load is. Its knob goes up for counterclockwise and down for
  clockwise, in steps of 0.5 kN·m. A new one is 10 kN·m, and goes where a new load would: in the
  middle of the widest stretch, rounded down to 0.1 m.
- **Add a corner** by clicking a plus, or by Add, which takes the widest piece of the outline. It goes
  to the place nearest the piece's middle where the outline passes through a whole 0.01 m and a whole
  0.1 kN/m, or the left one of two. If there's none, it goes in the middle and is rounded down, with a
  warning if that changes the load. A plus is drawn where its corner will go, and gives no warning
  once it has been pulled anywhere else.
- **A point load's or a couple's label** steps aside from whatever is in its way. If it isn't then
  plain whose it is, a thin line leads to its knob. Equal loads at one place share a label with their
  count, as in "2 × 10 kN".
- **The shear diagram** always has the numbers of its highest positive and its lowest negative value,
  each at a place that has that value. Its other labels give way to them.
- **Point at a diagram** to cut the beam there, and see the shear and the moment inside it. Where
  either jumps, it's given for both sides. At an end, the moment is only the one within the beam.
- **Type** a problem from a book into the fields, and compare your working with the two tables.
  A shorter length moves whatever no longer fits, and one warning names each part that moved. That
  includes a wall at the right, which a longer length moves too. A warning stays for 5 s, and a long
  one for longer. One that offers Undo goes as soon as its change is undone.
- **Use the keys** on the part that has the focus: the arrows (Shift takes ten steps), Home, End and
  Delete. On a diagram, the arrows move the cut to each 0.1 m and each part. Ctrl+Z undoes, and
  Ctrl+Shift+Z redoes. In a field whose number is half typed, they only change the typing. A part
  that's pressed or dragged gets the focus, even one from under its neighbor or from a plus.
- **Examples** has the classic beams, and **Puzzles** has five goals to reach by feel. Undo and Redo
  bring each beam back with the puzzle's card that it last had. A card that comes or goes while the
  beam stays the same isn't a step to undo. A wall or any couple alters a puzzle, so it can't solve one.
- The address holds the beam, so a reload keeps it and a link shares it. A drag gets there when it
  ends, and a key that's held down 0.2 s after it stops.

## Limits

Sagging is positive, and the shear is the sum of the upward forces left of a cut. The beam itself
weighs nothing. It's 1 to 20 m long, and A stays at least 0.1 m left of B. It takes six point loads of
up to 100 kN either way, and one spread load with up to ten corners, which presses down by up to
50 kN/m. It also takes four couples of up to 500 kN·m either way, where counterclockwise is positive.
Positions are kept to 0.01 m, forces to 0.001 kN, couples to 0.001 kN·m and intensities to 0.1 kN/m.

- Couples at one place act as their sum, and the moment drops by that from left to right. At an end,
  only the side within the beam counts, so a wall's moment may exceed the greatest moment.
- Both sides of a jump count for the greatest moment. A peak there is "just left of" or "just right
  of" the place, unless it's level. A jump between sagging and arching is a turn.
- Turns are found to the micrometer. A bend that comes and goes between two micrometers makes none.
- A crest that's lower by up to 2.5 × 10⁻¹¹ kN·m may be listed as a tie, though the greatest moment is
  exactly that of a listed place. A moment that's within that hair of a half is rounded up.
- In a crowded figure the supports' words come first, then the labels of point loads and couples, and
  then the corners'. If the words have no other room, they go on one line above the ruler, and shrink
  to fit it. A load's or a couple's label may then be across the beam, and is only left out if it has
  no clear place at all. A corner's label may overlap an arrow, and is left out if it would cover
  another label. So is a number on a diagram, apart from the highest and the lowest shear.
- A shorter length squeezes the spread load, and doesn't cut it off, so its weight can change.
- Reactions are mostly rounded to 0.01 kN, so very small ones may seem not to balance their loads.
- A warning that offers Undo stays up after a later change, which Undo then takes back first.
- A new corner, or a load that's removed and put back, can alter a puzzle though the loading is the same.
- On a phone that's under 360 pixels wide, a field may cut its number short.
- A reload keeps only the beam, without the puzzle or the undo history.

## The rules that it keeps

The reactions and the formulas are worked out in whole numbers and fractions, with no rounding.

**These are proved,** for every beam within the limits above. The proofs cover the answers that are
worked out, which the page reads from an `Analysis` and a `Cut`. How it shows them is only tested.

The reactions:

- They balance the loads and the couples exactly, in force and in moment about any point. That counts
  a wall's moment. A support that isn't there gives nothing.
- A or B counts as pulling down exactly when the loads and couples would tip the beam off it. A wall
  does exactly when the loads add up to a lift.
- A or B counts as light exactly when the size of its force is at most a twentieth of the other's, and
  the other's isn't zero. So it depends only on the beam. They're never both light, and a wall never is.

The shear and the moment:

- The stretches run from one end of the beam to the other, without gaps or overlaps. None has a
  support, a point load, a couple or a corner inside it.
- At every micrometer, a stretch's formulas give exactly the shear and the moment of the loads,
  couples and reactions to the left. So does a cut, on both sides of a jump, but at an end it only
  gives the moment within the beam. No shear or moment is left over beyond either end.
- Inside the beam, the moment drops by exactly the sum of the couples at a place, so it jumps nowhere
  else. The shear there jumps by exactly the forces at that place, so no couple makes it jump.
- An arrow key's next stop for the cut is the nearest 0.1 m or end of a stretch in that direction.
- Working out a beam always ends with an answer. Nothing in it, or in making a cut, overflows.

The peaks, which are the places that have the greatest moment, and the turns:

- The formulas give the greatest moment at a listed peak, and no greater one at any micrometer, on
  either side of a jump. There's no peak just when the moment is zero at every micrometer.
- Each peak has that moment all along it, and sags or arches as it says.
- Every place that ties is listed once, in one piece, from left to right. If both sides of a jump tie,
  both are listed, with the left first.
- A peak is "just left of" or "just right of" a place exactly when it's a single point inside the beam,
  and the moment jumps there. It's on the higher side if it sags, and on the lower if it arches.
- The listed turns are exactly the places where sagging turns to arching or back, in order. A jump from
  one to the other is a turn, and a moment that only touches zero isn't. Each length that counts as
  sagging or arching does so all the way along.

Changing the beam:

- Moving, resizing, adding or removing a part, or changing the length, gives a beam within the limits.
- Moving a part changes nothing but its place, and resizing one changes nothing but its size.
- Choosing what holds the beam changes neither its length nor any load or couple. Going back from a
  wall puts A and B at the two ends.
- Adding a corner, by Add or a click on a plus, gives a warning exactly when it changes the spread
  load. It changes no other part. If the piece has places that need no rounding, the corner takes the
  one nearest the middle, or the left one of two.
- If a typed length moves a support, a wall, a load, a couple or a corner, its warning has that part's
  name in it. Every point load, couple and corner is kept, with its size. But moving a corner squeezes
  the spread load, so a shorter length can change that load's shape and weight.
- A beam with a wall or a couple counts as altering any puzzle.

**The proofs stop here.**

- They take two things as given: what the shear and the moment mean, as statics/section.stet defines
  them, and that Simpson's rule is exact for a load whose outline is straight.
- Peaks and turns are found to the micrometer. A crest, which is the top of a curve in the moment
  diagram, may fall between two micrometers. It's then read at one of them, so the true greatest
  moment may be higher by a hair, which is at most 2.5 × 10⁻¹¹ kN·m. A crest that's lower than the
  greatest moment by up to that hair may be listed as a tie.

**These are only tested.**

- That section.stet agrees with the textbooks. The formulas are compared with textbook cases and, on
  generated beams, with a separate model that cuts from the other side.
- That a change does what was asked. That covers which part a press picks up, the place and the size
  that it ends up with, which piece gets a new corner, and that adding or removing a load leaves the
  rest alone. It also covers where a new load, a new couple or a rounded corner goes.
- The forces, moments and totals in the table of the balance, which works out its own.
- How numbers and formulas are written, and that writing them doesn't overflow. A formula in decimals
  is within 0.004 of the exact one. Halves are rounded away from zero, and so is a moment that's within
  a hair of a half.
- That a warning reaches the screen, and goes when its change is undone. A length's warning names only
  the parts that moved, says when the length was rounded or limited, and doesn't let "Corner 10" stand
  for "Corner 1".
- That the curves follow the formulas. Each is a Bézier curve of its polynomial, and isn't sampled.
- That the shear diagram shows its highest and lowest values, on generated beams at any width.
- That the supports' words and the loads' labels are clear, and whose they are. Generated beams are
  tested with an estimate of each text's width, and some are measured in Chromium.
- That the part that was pressed or dragged has the focus.
- The bent shape, which is worked out in floats and takes the stiffness to be even.
- That the figures and the results show the same support as light, and still flag one that pulls
  down. No test checks the colors.
- All else that the page shows and does, including the marks, where the pointer cuts, undo, links and
  whether a puzzle is solved.

**These are checked as it runs.** A link is refused if its beam isn't within the limits. Moving a part
that isn't there, or cutting beyond the beam's end, would stop with an error.

## The code

It's in site/src.

| | |
|-|-|
| statics/ | The beam, its statics and their claims, which analysis.stet gathers. The longer proofs are in lemmas/ |
| editing/ | What each drag, key or entry does to a beam, and the links, examples and puzzles |
| words/ | Numbers and formulas as text |
| bench.stet, probe.stet, address.stet | The state: the beam and its history, the cut, and the address |
| warnings.stet | The warnings about a change, and taking one away when it's undone |
| commands.stet, focus.stet | The keys that work all over the page, and which part takes the rest |
| drawing/, panels/ | The figures with their geometry, and the rest of the page |

It uses Stet's look, icons, data table, undo, menus, toasts, tooltips and shortcuts. It leaves
extra/zoomable and extra/gestures, which pan and zoom a whole picture, since here the beam always
fits and a drag moves one part of it. It also leaves widgets/range_slider, since the two supports have
to be drawn in the figure, among the loads.
