# Reviews

## 2027-01-08, at f9ccfdf

No wrong number, panic or lost beam was found. There are three bugs, all in the figure of the beam.

**What was tried,** on the built page in Chromium:

- 1,800 generated beams against a separate model in exact fractions, with walls, couples, steps,
  mirrored ties, and the least and greatest loads. The reactions, notes, light supports, formulas,
  peaks, turns, balance totals and one cut of each all agreed.
- 1,750 random drags, entries, keys, Undos and Redos, by mouse and by finger, with a reload after
  every 50. Each Undo, Redo and reload gave the right beam.
- Odd numbers in the fields, half-typed entries, damaged links, a site in a subfolder, and replacing
  a beam by an example and a puzzle and then getting it back.
- Windows from 320 to 1366 pixels wide, dark mode, and a beam with the most of every part.

### Bugs, worst first

**1. Dragging a part can move a different one.**

- Input: on `?beam=600.0.600x300.10000x300.60.600.60`, 1366 pixels wide, press the middle of the
  10 kN load's knob, which is in plain view, and drag it 1 m left.
- Right: the load goes to 2 m, so A gives 11.17 kN and B 16.83 kN. SPEC.md has students drag the
  arrows, and a point load where a spread load begins is a common problem.
- Seen: the load stays, and Corner 1 goes to 2 m. The spread load grows from 18 to 24 kN, and A and B
  give 13 and 21 kN.
- Supports do it too. On `?beam=1000.0.70x1000.1000x`, 390 pixels wide, a finger that drags A's letter
  0.5 m right leaves A at 0 m, and moves B from 0.7 to 1.2 m.

**2. On a phone, the word "light" and the light support's force can be hidden.**

- Input: open `?beam=600.100.500x100.-25000x100.125.500.125`, 390 pixels wide. A carries nothing.
- Right: "0 kN" and "light" can be read under A. The ticket wants the word there "so that color isn't
  the only sign", on a phone too, and README.md says that these words step aside from upward loads.
  The beam isn't crowded, and all the room between A and B is empty.
- Seen: the upward load's knob covers the force, and its label covers "light". The only number that
  can be read under A is the load's "25 kN".
- A couple does it too. On `?beam=600.0.200x100.25000xx0.-25000`, its knob hides the "0" and its label
  hides "light". Of 96 beams with such a load or couple at the light support, 26 had an overlap at 390
  pixels, and none at 1366.

**3. After a part is pulled out from under its neighbor, the keys act on the neighbor.**

- Input: on `?beam=600.0.600xx0.80.300.80.300.80.600.20`, drag the knob at 3 m up and left, which
  takes Corner 2 to 2 m. Then press Delete.
- Right: the corner that was just dragged goes, as it does after any other drag of a corner. The guide
  says "Click a part, and the arrow keys move it", and that Delete removes it.
- Seen: the dragged corner stays, and the one at 3 m is removed. Undo brings it back.
- Likewise on `?beam=600.290.300x100.10000x`, pull A out to the left and press ←. B moves, and not A.

### For the owner to decide

These are gaps that README.md names, or choices that may be deliberate.

1. **A light support that pulls down is red, and has two notes,** where the ticket asks for amber and
   one. To see it, put the load of "Walk the plank" at 5.6 m. It's README.md's open question. Following
   the ticket there would remove the flag that SPEC.md requires.
2. **An upward load can hide the force and "pulls down" of a support that isn't light,** at any width
   that was tried. On `?beam=600.100.500x100.-50000.300.20000x`, A pulls down by 40 kN, but only the
   load's "50 kN" can be read under it. A is still red, and the results are right.
3. **Two equal loads at one place look like one.** `?beam=600.0.600x300.10000.300.10000x` shows one
   arrow of "10 kN" on two reactions of 10 kN, so the figure seems not to balance.
4. **A shorter length squeezes the spread load, and doesn't cut it off.** On
   `?beam=600.0.600xx0.0.600.120`, a length of 3 turns a triangle of 36 kN into one of 18 kN that's
   twice as steep. The warning only says that Support B and Corner 2 moved.
5. **On the narrowest phones, the fields cut their numbers short.** At 320 pixels, a position of 2.25
   reads "2…" and a couple of −125.5 reads "−1…". They fit at 360.

## 2027-01-08, a second look, at da88371

No new bug was found. The code hasn't changed since the review above, so its three bugs are still open.

**What was tried,** on the built page in Chromium, where that review didn't look:

- The drawing itself. On 600 generated beams, the shear and moment curves and the bent shape were
  within 0.3 pixels of a separate model. Half had sagging drawn downward.
- Whether anything goes stale. After each of 80 runs of ten random edits, the figures, results, fields
  and tables were the same as on a fresh load of that beam.
- All five puzzles, solved by typing. The verdicts and lessons were right.
- Drags that are interrupted by a second finger, a canceled touch, a turn of the phone, Escape or Delete.
- Undo of the part whose field has the focus, of 131 steps in a row, and of five warnings at once.
  Also Ctrl+Z with Caps Lock and a Russian layout, Back from another page, and Copy a link while a
  number is half typed.
- Exact fractions in windows from 360 to 2560 pixels wide, high contrast, the cut by keys and by
  finger, and the labels of 24 ordinary beams on a phone.

### For the owner to decide

The first two follow from README.md's rule that a label that would cover another is left out.

1. **The shear diagram can leave out its greatest value, and show a smaller one there.** On
   `?beam=1000.0.1000x950.20000x0.200.1000.200`, at 1366 or 390 pixels, the shear runs from −109 to
   −119 kN in the last 0.5 m. The only number under that stretch is "−109", so a student would take
   that for the greatest shear. B's force of 119 kN is shown correctly.
2. **A load can have no number, even in a wide window.** On `?beam=1000.0.1000x500.10000.530.12000x`,
   at 1366 pixels, the only label is "10 kN", though the arrow beside it is 12 kN and there's room to
   its right.
3. **Small forces are rounded so far that they seem not to balance.** On `?beam=100.0.100x50.10x`, a
   load of 0.01 kN rests on two reactions of "0.01 kN", and the balance adds −0.01, 0.01 and 0.01 to
   make 0. Each is really 0.005 kN, as the formulas say. Forces can be typed to 0.001 kN.
4. **"Undo puts them back" stays up after a later change,** which Undo then takes back in its place.
   On `?beam=600.0.600x200.10000.400.5000x0.80.600.80`, type a length of 3, click Load 1, press ↑ and
   undo. The beam is still 3 m long.
5. **A puzzle can count as altered when its loads are the same.** In "Lift the pile", a click on the
   plus leaves the load as it was, but gives "That changes more than this puzzle allows." So does
   removing Load 1 of "The serpent", and adding it again with the same size and place.
6. **A corner that's made from a plus doesn't take the keys.** On `?beam=600.0.600xx0.80.600.80`, click
   the plus. Then → and Delete do nothing.
7. **A wall's arrow is drawn through the label of an upward load at the wall.** On
   `?beam=300.Lx0.-10000.300.25000x`, it crosses the digits of "10 kN", even at 1366 pixels.
