// A slow, plain beam to compare with. It works in floats, integrates the outline numerically, and
// looks at what's to the right of a cut, where the real code looks to the left.
import ./beam { Beam }

// The loads right of x, as positions and downward forces. Two Gauss points stand for each ramp.
fn loads_beyond(beam: Beam, x: F64) -> List<(F64, F64)> {
  var found =
    beam.loads.filter(load => F64(load.at) > x).map(load => (F64(load.at), F64(load.force)))
  for i in 1..beam.corners.size {
    (left, right) = (beam.corners[i - 1], beam.corners[i])
    (from, to) = (max(F64(left.at), x), F64(right.at))
    if from >= to { continue }
    for side in [-1.0, 1.0] {
      at = (from + to) / 2.0 + side * (to - from) / F64(12).sqrt()
      share = (at - F64(left.at)) / F64(right.at - left.at)
      intensity = F64(left.intensity) * (1.0 - share) + F64(right.intensity) * share
      found.push((at, intensity * (to - from) / 2.0))
    }
  }

  found
}

// The couples as positions and counterclockwise newton centimeters. A wall at the right adds the
// one that stops the beam turning about it. One at the left is never right of a cut.
fn couples_on(beam: Beam) -> List<(F64, F64)> {
  applied = beam.couples.map(couple => (F64(couple.at), F64(couple.torque) * 100.0))
  if beam.holding != :wall_at_right { return applied }
  end = F64(beam.length)
  turning = loads_beyond(beam, -1.0).sum(((at, force)) => force * (end - at))
    + applied.sum(((_, torque)) => torque)
  applied + [(end, -turning)]
}

fn couples_beyond(beam: Beam, x: F64) -> F64 {
  couples_on(beam).filter(((at, _)) => at > x).sum(((_, torque)) => torque)
}

// The upward forces at A and B, for a beam that has no wall.
pub fn reactions(beam: Beam) -> (F64, F64) {
  (a, b) = (F64(beam.a), F64(beam.b))
  loads = loads_beyond(beam, -1.0)
  at_b = (loads.sum(((at, force)) => force * (at - a)) - couples_beyond(beam, -1.0)) / (b - a)
  (loads.sum(((_, force)) => force) - at_b, at_b)
}

fn forces_beyond(beam: Beam, x: F64) -> List<(F64, F64)> {
  (a, b) = (F64(beam.a), F64(beam.b))
  loads = loads_beyond(beam, -1.0)
  if beam.holding == :wall_at_left { return loads_beyond(beam, x) }
  if beam.holding == :wall_at_right {
    wall = (F64(beam.length), -loads.sum(((_, force)) => force))
    return loads_beyond(beam, x) + [wall].filter(((at, _)) => at > x)
  }

  (at_a, at_b) = reactions(beam)
  loads_beyond(beam, x) + [(a, -at_a), (b, -at_b)].filter(((at, _)) => at > x)
}

// These take centimeters, and give newtons and newton centimeters. At a jump, they give its right.
pub fn shear(beam: Beam, x: F64) -> F64 { forces_beyond(beam, x).sum(((_, force)) => force) }

pub fn moment(beam: Beam, x: F64) -> F64 {
  forces_beyond(beam, x).sum(((at, force)) => force * (x - at)) + couples_beyond(beam, x)
}

// The moments just left and just right of x, leaving out a side that's off the beam.
pub fn sides(beam: Beam, x: F64) -> List<F64> {
  right = moment(beam, x)
  left = right + couples_on(beam).filter(((at, _)) => at == x).sum(((_, torque)) => torque)
  if x == 0.0 { [right] } else if x == F64(beam.length) { [left] } else { [left, right] }
}
