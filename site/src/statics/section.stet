// What the shear and the moment are at a section, in terms of the forces to its left. The claims
// hold the formulas to this, so it knows nothing of stretches or polynomials.
import ./beam { Beam, Couple, PointLoad, Ramp }
import ./cubic { microns_per_cm }
import ./ratio { Ratio, adding }
import ./reactions {
  Reactions, simpson_moment, six_times_the_moment, twice_the_area, twice_the_weight,
}

part lemmas/section

const trillion = 1_000_000_000_000

// The shear jumps under a force and the moment at a couple, so each side of a section has its own.
pub spec type Effect = shear_before | shear_after | moment_before | moment_after

pub spec fn Effect.is_moment(self) -> Bool { self is :moment_before | :moment_after }
pub spec fn Effect.is_before(self) -> Bool { self is :shear_before | :moment_before }

// The effect, x micrometers along, in trillionths of a newton or of a newton centimeter.
pub spec fn effect_at(beam: Beam, effect: Effect, x: Int) -> Ratio {
  opaque
  reactions = Reactions.of(beam)
  supports = Ratio {
    numerator: of_reactions(effect, beam, reactions, x),
    denominator: reactions.denominator,
  }

  loads = of_loads(effect, beam.loads, x) + of_couples(effect, beam.couples, x)
  supports.minus(Ratio { numerator: loads }.plus(of_ramps(effect, beam.ramps(), x)))
}

// This is times the reactions' denominator. The wall's moment acts as a couple does.
pub spec fn of_reactions(effect: Effect, beam: Beam, reactions: Reactions, x: Int) -> Int {
  reactions.a * of_a_newton(effect, beam.a, x)
    + reactions.b * of_a_newton(effect, beam.b, x)
    + reactions.wall * of_a_newton(effect, beam.position_of(:wall), x)
    - reactions.wall_moment * of_a_newton_cm(effect, beam.position_of(:wall), x)
}

// Once the reactions are counted, no shear or moment is left over beyond either end. A wrong sign
// or unit in this file would show here.
pub proof fn ends_are_free(beam: Beam) {
  spec end = beam.length * microns_per_cm
  claim effect_at(beam, :shear_before, 0).is_worth(0, 1)
  claim effect_at(beam, :moment_before, 0).is_worth(0, 1)
  claim effect_at(beam, :shear_after, end).is_worth(0, 1)
  claim effect_at(beam, :moment_after, end).is_worth(0, 1)

  // No force is left of the left end. They're all left of the right end, and they balance.
  left_end_is_free(beam, :shear_before)
  left_end_is_free(beam, :moment_before)
  right_end_is_free(beam, :shear_after)
  right_end_is_free(beam, :moment_after)
}

// The counterclockwise couples at a section, in newton centimeters.
pub spec fn couples_at(couples: [Couple], x: Int) -> Int {
  couples.sum(couple => if couple.at * microns_per_cm == x { 100 * couple.torque } else { 0 })
}

// The downward point loads at a section, in newtons.
pub spec fn loads_at(loads: [PointLoad], x: Int) -> Int {
  loads.sum(load => if load.at * microns_per_cm == x { Int(load.force) } else { 0 })
}

// Inside the beam, the moment drops by just the couples at a section, so it jumps nowhere else.
pub proof fn couples_make_the_moment_jump(beam: Beam, x: Int) {
  require 0 < x < beam.length * microns_per_cm
  claim effect_at(beam, :moment_before, x)
    .minus(effect_at(beam, :moment_after, x))
    .is_worth(trillion * couples_at(beam.couples, x), 1)

  dropping(beam, :moment_before, :moment_after, x, 0, trillion * couples_at(beam.couples, x))
}

// The shear drops by just the point loads at a section, less any support's force. So no couple
// makes it jump.
pub proof fn forces_make_the_shear_jump(beam: Beam, x: Int) {
  require 0 < x < beam.length * microns_per_cm

  spec reactions = Reactions.of(beam)
  spec held = (if beam.a * microns_per_cm == x { reactions.a } else { 0 })
    + (if beam.b * microns_per_cm == x { reactions.b } else { 0 })
  claim effect_at(beam, :shear_before, x)
    .minus(effect_at(beam, :shear_after, x))
    .is_worth(
      trillion * loads_at(beam.loads, x) * reactions.denominator - trillion * held,
      reactions.denominator,
    )

  across_the_loads(beam.loads, x)
  dropping(
    beam,
    :shear_before,
    :shear_after,
    x,
    trillion * held,
    trillion * loads_at(beam.loads, x),
  )
}

// A force only counts if it's left of the section.
pub spec fn of_a_newton(effect: Effect, cm: Int, x: Int) -> Int {
  arm = x - cm * microns_per_cm
  match effect {
    :shear_before => if arm > 0 { trillion } else { 0 }
    :shear_after => if arm >= 0 { trillion } else { 0 }
    :moment_before | :moment_after => max(arm, 0) * (trillion / microns_per_cm)
  }
}

// A counterclockwise couple that's left of the section arches the beam, as a downward force does.
// It has no force, so it makes no shear.
pub spec fn of_a_newton_cm(effect: Effect, cm: Int, x: Int) -> Int {
  arm = x - cm * microns_per_cm
  match effect {
    :shear_before | :shear_after => 0
    :moment_before => if arm > 0 { trillion } else { 0 }
    :moment_after => if arm >= 0 { trillion } else { 0 }
  }
}

pub spec fn of_loads(effect: Effect, loads: [PointLoad], x: Int) -> Int {
  loads.sum(load => load.force * of_a_newton(effect, load.at, x))
}

pub spec fn of_couples(effect: Effect, couples: [Couple], x: Int) -> Int {
  couples.sum(couple => 100 * couple.torque * of_a_newton_cm(effect, couple.at, x))
}

pub spec fn of_ramps(effect: Effect, ramps: [Ramp], x: Int) -> Ratio {
  last = ramps.last() else return Ratio { numerator: 0 }
  of_ramps(effect, ramps[..ramps.size - 1], x).plus(of_ramp(effect, last, x))
}

// The part of a ramp that's left of the section is a trapezoid. Its shear is its area, and its
// moment is found by Simpson's rule, which is exact here.
pub spec fn of_ramp(effect: Effect, ramp: Ramp, x: Int) -> Ratio {
  opaque
  width = (ramp.right.at - ramp.left.at) * microns_per_cm
  arm = x - ramp.left.at * microns_per_cm
  base = min(arm, width)
  if base <= 0 { return Ratio { numerator: 0 } }

  // These are the trapezoid's two heights, times the ramp's width.
  left = ramp.left.intensity * width
  right = ramp.left.intensity * (width - base) + ramp.right.intensity * base
  if not effect.is_moment() {
    return Ratio {
      numerator: base * (left + right) * (trillion / microns_per_cm),
      denominator: 2 * width,
    }
  }

  samples = left * arm + (left + right) * (2 * arm - base) + right * (arm - base)
  Ratio {
    numerator: base * samples * (trillion / microns_per_cm / microns_per_cm),
    denominator: 6 * width,
  }
}
