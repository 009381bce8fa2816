import ../statics/samples { AnyBeam, Small }
import ./examples { corner, load }
import ./parts { moved, resized }

const sample = Beam {
  length: 800,
  a: 100,
  b: 600,
  loads: [load(700, 5)],
  corners: [corner(100, 2), corner(300, 6), corner(400, 0)],
}

test "a part stops at its neighbor or at the beam's end" {
  expect moved(sample, :support(:a), 750).a == 590
  expect moved(sample, :support(:b), 0).b == 110
  expect moved(sample, :load(0), 900).loads == [load(800, 5)]
  expect moved(sample, :corner(1), 700).corners[1] == corner(400, 6)
  expect moved(sample, :corner(0), -50).corners[0] == corner(0, 2)
}

test "the spread load keeps its shape when it's pushed against the end" {
  expect moved(sample, :spread, 790).corners == [corner(500, 2), corner(700, 6), corner(800, 0)]
}

test "a point load can push up, but the spread load can't" {
  expect resized(sample, :load(0), -3000).loads == [load(700, -3)]
  expect resized(sample, :corner(1), -30).corners[1] == corner(300, 0)
}

test "a new corner is on the widest ramp" {
  expect with_more_outline(sample).beam.corners[1] == corner(200, 4)
}

// The new corner of a ramp that starts at 1 m with 1 kN/m, and whether there's a warning.
fn added_to(width: Int, rise: Int) -> (Int, Int, Bool) {
  corners: List<Corner> = [corner(100, 1), Corner { at: 100 + width, intensity: 10 + rise }]
  outcome = with_more_outline(Beam { ..sample, corners })
  (outcome.beam.corners[1].at, outcome.beam.corners[1].intensity, outcome.remark is not none)
}

// A step has no load to change, and a ramp of 0.01 m has no place between its ends.
test added_to {
  0, 7  => (100, 13, false)
  1, 0  => (100, 10, false)
  1, 1  => (100, 10, false)
  1, -1 => (100, 9, true)
  1, 2  => (100, 11, true)
  2, 1  => (101, 10, true)
  5, 0  => (102, 10, false)
  9, -6 => (103, 8, false)
}

test "the last two corners go together" {
  expect without(sample, :corner(1)).corners == [corner(100, 2), corner(400, 0)]
  expect without(without(sample, :corner(1)), :corner(0)).corners.is_empty()
}

test "a shorter beam keeps everything on it" {
  corners: List<Corner> = [corner(100, 2), corner(100, 6), corner(100, 0)]
  expect with_length(sample, 0)
    == Beam { length: 100, a: 90, b: 100, loads: [load(100, 5)], corners }
}

type Step =
  | move(Int)
  | resize(Int)
  | remove
  | add_load
  | add_couple
  | add_outline
  | cut(Int)
  | hold(Holding)

// Making a Beam that can't stand would panic.
test "no run of changes breaks a beam" (start: AnyBeam, steps: List<(Small, Small, Step)>) {
  var beam = start.beam()
  for (kind, i, step) in steps {
    part = [Part.support(:a), :support(:b), :support(:wall), :spread, :load(i), :couple(i)].get(
      kind
    ) else Part.corner(i)
    if not part.is_on(beam) { continue }
    beam = match step {
      :move(to) => moved(beam, part, to)
      :resize(amount) => resized(beam, part, amount)
      :remove => without(beam, part)
      :add_load => with_load(beam)
      :add_couple => with_couple(beam)
      :add_outline => with_more_outline(beam).beam
      :cut(length) => with_length(beam, length)
      :hold(holding) => held_by(beam, holding)
    }
  }

  expect stretches_of(beam).sum(stretch => stretch.to - stretch.from) == beam.length
}
