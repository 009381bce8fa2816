// Adding to a beam, taking from it, and changing its length. Making a Beam that can't stand would
// panic, so the claims show that none of these does.
import ../statics/beam {
  Beam, Corner, Couple, Holding, PointLoad, Ramp, max_corners, max_couples, max_length, max_loads,
  min_length, min_span,
}
import ../statics/cubic { microns_per_cm }
import ../statics/stretch { stretches_of }
import ./parts { Part, position_step }

part lemmas/changes

// There's a remark whenever a change didn't do just what was asked. It may say that Undo would
// help.
pub data Outcome { beam: Beam, remark: Text? = none, offers_undo: Bool = false }

pub fn with_load(beam: Beam) -> Beam {
  claim never panics

  if beam.loads.size == max_loads { return beam }
  Beam { ..beam, loads: beam.loads + [PointLoad { at: roomiest_place(beam), force: 10_000 }] }
}

pub fn with_couple(beam: Beam) -> Beam {
  claim never panics

  if beam.couples.size == max_couples { return beam }
  Beam { ..beam, couples: beam.couples + [Couple { at: roomiest_place(beam), torque: 10_000 }] }
}

// A new load or couple goes where there's most room, so that it doesn't hide another.
fn roomiest_place(beam: Beam) -> Int {
  stretches = stretches_of(beam)
  widest = stretches.max_by(stretch => stretch.to - stretch.from) else panic("a beam has a stretch")
  round_down((widest.from + widest.to) / 2)
}

// Starts a spread load, or else gives the one that's there another corner.
pub fn with_more_outline(beam: Beam) -> Outcome {
  claim never panics
  claim if beam.corners.size > 0 {
    (result.remark is none) == have_same_spread(beam, result.beam)
  }

  claim if beam.corners.size > 0 {
    any ramp in 0..beam.corners.size - 1 { result == split(beam, ramp) }
  }

  if beam.ramps().find_max_by(ramp => ramp.width()) is some(widest) { return split(beam, widest) }
  inset = round_down(beam.length / 4)
  corners = [inset, beam.length - inset].map(at => Corner { at, intensity: 50 })
  Outcome { beam: Beam { ..beam, corners } }
}

// The two spread loads begin and end together, and press equally hard at every micrometer.
spec fn have_same_spread(before: Beam, after: Beam) -> Bool {
  before.corners.first() == after.corners.first()
    and before.corners.last() == after.corners.last()
    and every one in before.ramps() {
      every other in after.ramps() { agree(one, other) }
    }
}

spec fn agree(one: Ramp, other: Ramp) -> Bool {
  (from, to) = (max(one.left.at, other.left.at), min(one.right.at, other.right.at))
  every x in from * microns_per_cm..to * microns_per_cm {
    pressure_times_width(one, x) * other.width() == pressure_times_width(other, x) * one.width()
  }
}

spec fn pressure_times_width(ramp: Ramp, x: Int) -> Int {
  ramp.left.intensity * (ramp.right.at * microns_per_cm - x)
    + ramp.right.intensity * (x - ramp.left.at * microns_per_cm)
}

// The corner is strictly between the ramp's ends, and the slope is the same on both sides of it.
spec fn is_inside(corner: Corner, ramp: Ramp) -> Bool {
  ramp.left.at < corner.at < ramp.right.at
    and (corner.intensity - ramp.left.intensity) * (ramp.right.at - corner.at)
      == (ramp.right.intensity - corner.intensity) * (corner.at - ramp.left.at)
}

spec fn is_as_central(corner: Corner, other: Corner, ramp: Ramp) -> Bool {
  ends = ramp.left.at + ramp.right.at
  (off, other_off) = ((2 * corner.at - ends).abs(), (2 * other.at - ends).abs())
  off < other_off or (off == other_off and corner.at <= other.at)
}

// Whether the outline has a whole intensity, this many centimeters along a ramp.
fn is_exact(ramp: Ramp, run: Int) -> Bool {
  require 0 < run < ramp.width()

  (ramp.right.intensity - ramp.left.intensity) * run % ramp.width() == 0
}

// A new corner goes as near the ramp's middle as it can without being rounded. If there's no such
// place, it goes in the middle and is rounded down.
pub fn new_corner(ramp: Ramp) -> Corner {
  require ramp.width() >= 0
  claim ramp.left.at <= result.at <= ramp.right.at

  // If any corner would fit exactly, this one does, and none that does is nearer the middle.
  claim every other: Corner {
    if is_inside(other, ramp) {
      is_inside(result, ramp) and is_as_central(result, other, ramp)
    }
  }

  prove every other: Corner { has_a_twin(other, ramp) } by { mirroring(other, ramp) }
  (left, right) = (ramp.left, ramp.right)
  (width, rise) = (ramp.width(), right.intensity - left.intensity)

  // Each exact place in the right half has a twin in the left, which wins the tie.
  for run in reverse 1..=width / 2 {
    invariant every other: Corner {
      if is_inside(other, ramp) { min(other.at - left.at, right.at - other.at) <= run }
    }

    if is_exact(ramp, run) {
      return Corner { at: left.at + run, intensity: left.intensity + rise * run / width }
    }
  }

  Corner { at: (left.at + right.at) / 2, intensity: (left.intensity + right.intensity) / 2 }
}

// Gives a ramp its new corner.
pub fn split(beam: Beam, ramp: Size) -> Outcome {
  require ramp < beam.corners.size - 1
  claim never panics
  claim (result.remark is none) == have_same_spread(beam, result.beam)
  claim result.beam == Beam { ..beam, corners: result.beam.corners }
  claim if beam.corners.size < max_corners {
    result.beam.corners
      == beam.corners[..ramp + 1] + [new_corner(beam.ramps()[ramp])] + beam.corners[ramp + 1..]
  }

  if beam.corners.size == max_corners { return Outcome { beam } }
  (left, right) = (beam.corners[ramp], beam.corners[ramp + 1])
  added = new_corner(Ramp { left, right })
  var corners = beam.corners
  corners.insert(ramp + 1, added)

  changed = Beam { ..beam, corners }
  is_in_line = (added.intensity - left.intensity) * (right.at - left.at)
    == (right.intensity - left.intensity) * (added.at - left.at)
  proof splitting(beam, changed, ramp, added)
  if is_in_line { return Outcome { beam: changed } }
  title = Part.corner(ramp + 1).title()
  Outcome {
    beam: changed,
    remark: "{title} had to be rounded, so the spread load has changed. Undo puts it back.",
    offers_undo: true,
  }
}

// A support can't be removed. One corner is no outline, so the last two go together.
pub fn without(beam: Beam, part: Part) -> Beam {
  require part == :spread or part.is_on(beam)
  claim never panics

  var loads = beam.loads, corners = beam.corners, couples = beam.couples
  if part is :load(i) { loads.remove(i) }
  if part is :couple(i) { couples.remove(i) }
  if part is :corner(i) { corners.remove(i) }
  if part == :spread or corners.size == 1 { corners.clear() }
  Beam { ..beam, loads, corners, couples }
}

// Whatever would be left off the end of a shorter beam moves to its new end. A wall stays at its
// end of the beam.
pub fn with_length(beam: Beam, wanted: Int) -> Beam {
  claim never panics

  // No load, couple or corner is lost or resized, so there are only moves to warn of.
  claim result.loads.map(load => load.force) == beam.loads.map(load => load.force)
  claim result.corners.map(corner => corner.intensity)
    == beam.corners.map(corner => corner.intensity)
  claim result.couples.map(couple => couple.torque) == beam.couples.map(couple => couple.torque)
  claim result.holding == beam.holding

  length = wanted.clamp(min_length, max_length)
  Beam {
    length,
    holding: beam.holding,
    a: min(beam.a, length - min_span),
    b: if beam.has_wall() { length } else { min(beam.b, length) },
    loads: beam.loads.map(load => PointLoad { ..load, at: min(load.at, length) }),
    corners: beam.corners.map(corner => Corner { ..corner, at: min(corner.at, length) }),
    couples: beam.couples.map(couple => Couple { ..couple, at: min(couple.at, length) }),
  }
}

// A and B come back from a wall at the two ends. Choosing what already holds the beam does nothing.
pub fn held_by(beam: Beam, holding: Holding) -> Beam {
  claim never panics
  claim result.holding == holding and result.length == beam.length
  claim result.loads == beam.loads and result.corners == beam.corners
  claim result.couples == beam.couples
  claim if holding == beam.holding {
    result == beam
  } else {
    result.a == 0 and result.b == beam.length
  }

  if holding == beam.holding { beam } else { Beam { ..beam, holding, a: 0, b: beam.length } }
}

fn round_down(cm: Int) -> Int { cm - cm % position_step }
