// What's inside the beam at one place.
import ./analysis { Analysis }
import ./beam { Beam, Position }
import ./cubic { Microns, microns_per_cm }
import ./fraction { Fraction }
import ./section { Effect, effect_at, ends_are_free }
import ./stretch { Stretch, are_joined }

// The shear jumps under a force and the moment at a couple, so each is given for both sides. At an
// end, only the moment within the beam counts, and it stands for both.
pub data Cut {
  at: Microns,
  shear_before: Fraction,
  shear_after: Fraction,
  moment_before: Fraction,
  moment_after: Fraction,
}

spec fn is_effect(value: Fraction, beam: Beam, effect: Effect, x: Int) -> Bool {
  effect_at(beam, effect, x).is_worth(value.numerator, value.denominator)
}

pub fn Cut.through(analysis: Analysis, cm: Position) -> Cut {
  require cm <= analysis.beam.length
  claim never panics

  // It reads what the loads and the reactions give, even at a jump or at an end of the beam.
  claim result.at == cm * microns_per_cm
  claim is_effect(result.shear_before, analysis.beam, :shear_before, result.at)
  claim is_effect(result.shear_after, analysis.beam, :shear_after, result.at)
  claim if cm == 0 {
    result.moment_before == result.moment_after
  } else {
    is_effect(result.moment_before, analysis.beam, :moment_before, result.at)
  }

  claim if cm == analysis.beam.length {
    result.moment_after == result.moment_before
  } else {
    is_effect(result.moment_after, analysis.beam, :moment_after, result.at)
  }

  stretches = analysis.stretches
  at = cm * microns_per_cm
  zero = Fraction { numerator: 0 }
  before = stretches.first_where(stretch => stretch.from < cm <= stretch.to)
  after = stretches.first_where(stretch => stretch.from <= cm < stretch.to)
  proof ends_are_free(analysis.beam)
  proof if cm > 0 { no_gap_at(stretches, cm - 1) }
  proof if cm < analysis.beam.length { no_gap_at(stretches, cm) }
  prove if before is some(stretch) {
    stretch.is_true_to(analysis.beam) and stretch.is_true_at(analysis.beam, at)
  }

  prove if after is some(stretch) {
    stretch.is_true_to(analysis.beam) and stretch.is_true_at(analysis.beam, at)
  }

  either = before else after else panic("the stretches cover the beam")
  Cut {
    at,
    shear_before: before?.shear_at(at) else zero,
    shear_after: after?.shear_at(at) else zero,
    moment_before: either.moment_at(at),
    moment_after: (after else either).moment_at(at),
  }
}

pub fn Cut.shears(self) -> List<Fraction> {
  claim are_sides(result, @shear_before, @shear_after)

  sides(@shear_before, @shear_after)
}

pub fn Cut.moments(self) -> List<Fraction> {
  claim are_sides(result, @moment_before, @moment_after)

  sides(@moment_before, @moment_after)
}

// A jump is never hidden, made up or given backward.
spec fn are_sides(values: [Fraction], before: Fraction, after: Fraction) -> Bool {
  jumps = before.numerator * after.denominator != after.numerator * before.denominator
  values.size == (if jumps { 2 } else { 1 })
    and values.first() == before
    and if jumps { values.last() == after }
}

fn sides(before: Fraction, after: Fraction) -> List<Fraction> {
  if before.equals(after) { [before] } else { [before, after] }
}

proof fn no_gap_at(stretches: [Stretch], cm: Int) {
  require are_joined(stretches), 0 <= cm < stretches[stretches.size - 1].to
  claim any stretch in stretches { stretch.from <= cm < stretch.to }

  if cm < stretches[stretches.size - 1].from { no_gap_at(stretches[..stretches.size - 1], cm) }
}
