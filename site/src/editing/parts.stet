// The parts of a beam that can be picked up, and what moving or resizing each one does. A part
// that's asked to go too far stops at its limit.
import ../statics/beam { Beam, Corner, Support, max_force, max_intensity, max_torque, min_span }

pub type Part = support(Support) | load(Size) | couple(Size) | corner(Size) | spread

pub fn Part.title(self) -> Text {
  match self {
    :support(:wall) => "the wall"  // It has no handle or field, and is only named in a sentence.
    :support(support) => "Support {support.label}"
    :load(i) => "Load {i + 1}"
    :couple(i) => "Couple {i + 1}"
    :corner(i) => "Corner {i + 1}"
    :spread => "Spread load"
  }
}

pub fn Part.is_on(self, beam: Beam) -> Bool {
  match self {
    :support(support) => (support == :wall) == beam.has_wall()
    :load(i) => i < beam.loads.size
    :couple(i) => i < beam.couples.size
    :corner(i) => i < beam.corners.size
    :spread => beam.corners.size > 0
  }
}

pub fn Part.position(self, beam: Beam) -> Int {
  require @is_on(beam)

  match self {
    :support(support) => beam.position_of(support)
    :load(i) => beam.loads[i].at
    :couple(i) => beam.couples[i].at
    :corner(i) => beam.corners[i].at
    :spread => beam.corners[0].at
  }
}

// A point load's force, a couple's torque, or a corner's intensity.
pub fn Part.amount(self, beam: Beam) -> Int? {
  match self {
    :load(i) => beam.loads[i].force
    :couple(i) => beam.couples[i].torque
    :corner(i) => beam.corners[i].intensity
    else => none
  }
}

// The least and the greatest position that the part can take.
pub fn Part.room(self, beam: Beam) -> (Int, Int) {
  require @is_on(beam)

  corners = beam.corners
  match self {
    :support(:a) => (0, beam.b - min_span)
    :support(:b) => (beam.a + min_span, beam.length)
    :support(:wall) => (@position(beam), @position(beam))
    :load(_) | :couple(_) => (0, beam.length)
    :corner(i) => (corners.get(i - 1)?.at else 0, corners.get(i + 1)?.at else beam.length)
    :spread => (0, beam.length - (corners[corners.size - 1].at - corners[0].at))
  }
}

// The supports, loads, couples and corners that are on both beams, but not in the same place.
pub fn displaced(before: Beam, after: Beam) -> List<Part> {
  claim every part: Part { result.has(part) == is_displaced(part, before, after) }

  all = before.supports().map(support => Part.support(support))
    + List.filled_by(before.loads.size, i => Part.load(i))
    + List.filled_by(before.couples.size, i => Part.couple(i))
    + List.filled_by(before.corners.size, i => Part.corner(i))
  prove every part: Part {
    if is_displaced(part, before, after) { all.has(part) }
  } by {
    if part is :load(i) { prove all[before.supports().size + i] == part }
    if part is :couple(i) {
      prove all[before.supports().size + before.loads.size + i] == part
    }

    if part is :corner(i) { prove all[all.size - before.corners.size + i] == part }
  }

  all.filter(part => part.is_on(after) and part.position(after) != part.position(before))
}

pub spec fn is_displaced(part: Part, before: Beam, after: Beam) -> Bool {
  match part {
    :support(:a) => not before.has_wall() and not after.has_wall() and before.a != after.a
    :support(:b) => not before.has_wall() and not after.has_wall() and before.b != after.b
    :support(:wall) => before.has_wall()
      and after.has_wall()
      and before.position_of(:wall) != after.position_of(:wall)
    :load(i) =>
      i < min(before.loads.size, after.loads.size) and before.loads[i].at != after.loads[i].at
    :couple(i) => i < min(before.couples.size, after.couples.size)
      and before.couples[i].at != after.couples[i].at
    :corner(i) => i < min(before.corners.size, after.corners.size)
      and before.corners[i].at != after.corners[i].at
    :spread => false
  }
}

// Nothing has come or gone, and every other part is as it was.
spec fn differ_only_in(part: Part, before: Beam, after: Beam) -> Bool {
  after.length == before.length
    and after.holding == before.holding
    and (part == :support(:a) or after.a == before.a)
    and (part == :support(:b) or after.b == before.b)
    and after.loads.size == before.loads.size
    and after.couples.size == before.couples.size
    and after.corners.size == before.corners.size
    and (every i, load in before.loads { part == :load(i) or after.loads[i] == load })
    and (every i, couple in before.couples { part == :couple(i) or after.couples[i] == couple })
    and every i, corner in before.corners {
      part == :spread or part == :corner(i) or after.corners[i] == corner
    }
}

pub fn moved(beam: Beam, part: Part, wanted: Int) -> Beam {
  require part.is_on(beam)
  claim never panics
  claim differ_only_in(part, beam, result)

  // A load keeps its size as it moves, and the whole spread load keeps its shape.
  claim every i, load in beam.loads { result.loads[i].force == load.force }
  claim every i, couple in beam.couples { result.couples[i].torque == couple.torque }
  claim every i, corner in beam.corners {
    result.corners[i].intensity == corner.intensity
      and if part == :spread {
        result.corners[i].at - result.corners[0].at == corner.at - beam.corners[0].at
      }
  }

  (least, most) = part.room(beam)
  at = wanted.clamp(least, most)
  var a = beam.a, b = beam.b, loads = beam.loads, corners = beam.corners, couples = beam.couples
  match part {
    :support(:a) => a = at
    :support(:b) => b = at
    :support(:wall) => {}
    :load(i) => loads[i].at = at
    :couple(i) => couples[i].at = at
    :corner(i) => corners[i].at = at
    :spread =>
      corners = corners.map(corner => Corner { ..corner, at: corner.at + at - beam.corners[0].at })
  }

  Beam { ..beam, a, b, loads, corners, couples }
}

pub fn resized(beam: Beam, part: Part, wanted: Int) -> Beam {
  require part == :spread or part.is_on(beam)
  claim never panics
  claim differ_only_in(part, beam, result)

  // A load keeps its place as it's resized.
  claim every i, load in beam.loads { result.loads[i].at == load.at }
  claim every i, couple in beam.couples { result.couples[i].at == couple.at }
  claim every i, corner in beam.corners { result.corners[i].at == corner.at }

  var loads = beam.loads, corners = beam.corners, couples = beam.couples
  if part is :load(i) { loads[i].force = wanted.clamp(-max_force, max_force) }
  if part is :couple(i) { couples[i].torque = wanted.clamp(-max_torque, max_torque) }
  if part is :corner(i) { corners[i].intensity = wanted.clamp(0, max_intensity) }
  Beam { ..beam, loads, corners, couples }
}

// A drag or an arrow key goes in steps of 0.1 m, 0.5 kN, 0.5 kN·m and 0.5 kN/m.
pub const position_step = 10

pub fn Part.amount_step(self) -> Int {
  if self is :load(_) | :couple(_) { 500 } else { 5 }
}
