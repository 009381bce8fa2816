// Adding to a beam, taking from it, and changing its length. Making a Beam that can't stand would
// panic, so the claims show that none of these does.
import ../statics/beam {
  Beam, Corner, PointLoad, Ramp, max_corners, max_length, max_loads, min_length, min_span,
}
import ../statics/stretch { stretches_of }
import ./parts { Part, position_step }

// The new load goes where there's most room, so that it doesn't hide another.
pub fn with_load(beam: Beam) -> Beam {
  claim never panics

  if beam.loads.size == max_loads { return beam }
  stretches = stretches_of(beam)
  widest = stretches.max_by(stretch => stretch.to - stretch.from) else panic("a beam has a stretch")
  at = round_down((widest.from + widest.to) / 2)
  Beam { ..beam, loads: beam.loads + [PointLoad { at, force: 10_000 }] }
}

// Starts a spread load, or else gives the one that's there another corner.
pub fn with_more_outline(beam: Beam) -> Beam {
  claim never panics

  if beam.ramps().find_max_by(ramp => ramp.width()) is some(widest) { return split(beam, widest) }
  inset = round_down(beam.length / 4)
  Beam { ..beam, corners: [inset, beam.length - inset].map(at => Corner { at, intensity: 50 }) }
}

// The corner is strictly between the ramp's ends, and the slope is the same on both sides of it.
spec fn is_inside(corner: Corner, ramp: Ramp) -> Bool {
  ramp.left.at < corner.at < ramp.right.at
    and (corner.intensity - ramp.left.intensity) * (ramp.right.at - corner.at)
      == (ramp.right.intensity - corner.intensity) * (corner.at - ramp.left.at)
}

spec fn is_as_central(corner: Corner, other: Corner, ramp: Ramp) -> Bool {
  ends = ramp.left.at + ramp.right.at
  (off, other_off) = ((2 * corner.at - ends).abs(), (2 * other.at - ends).abs())
  off < other_off or (off == other_off and corner.at <= other.at)
}

// Puts a corner in the middle of a ramp.
pub fn split(beam: Beam, ramp: Size) -> Beam {
  require ramp < beam.corners.size - 1
  claim never panics

  // If any corner would fit exactly, the new one does, and none that does is nearer the middle.
  spec piece = beam.ramps()[ramp]
  claim every other: Corner {
    if beam.corners.size < max_corners and is_inside(other, piece) {
      is_inside(result.corners[ramp + 1], piece) and is_as_central(result.corners[ramp + 1], other, piece)
    }
  }

  if beam.corners.size == max_corners { return beam }
  (left, right) = (beam.corners[ramp], beam.corners[ramp + 1])
  middle = Corner {
    at: (left.at + right.at) / 2,
    intensity: (left.intensity + right.intensity) / 2,
  }

  var corners = beam.corners
  corners.insert(ramp + 1, middle)
  Beam { ..beam, corners }
}

// A support can't be removed. One corner is no outline, so the last two go together.
pub fn without(beam: Beam, part: Part) -> Beam {
  require part == :spread or part.is_on(beam)
  claim never panics

  var loads = beam.loads, corners = beam.corners
  if part is :load(i) { loads.remove(i) }
  if part is :corner(i) { corners.remove(i) }
  if part == :spread or corners.size == 1 { corners.clear() }
  Beam { ..beam, loads, corners }
}

// Whatever would be left off the end of a shorter beam moves to its new end.
pub fn with_length(beam: Beam, wanted: Int) -> Beam {
  claim never panics

  length = wanted.clamp(min_length, max_length)
  Beam {
    length,
    a: min(beam.a, length - min_span),
    b: min(beam.b, length),
    loads: beam.loads.map(load => PointLoad { ..load, at: min(load.at, length) }),
    corners: beam.corners.map(corner => Corner { ..corner, at: min(corner.at, length) }),
  }
}

fn round_down(cm: Int) -> Int { cm - cm % position_step }
