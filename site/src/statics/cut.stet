// What's inside the beam at one place.
import ./analysis { Analysis }
import ./beam { Beam, Position }
import ./cubic { Microns, microns_per_cm }
import ./fraction { Fraction }
import ./section { Effect, effect_at, ends_are_free }
import ./stretch { Stretch, are_joined }

// The shear jumps under a point load or a support, so it's given for both sides.
pub data Cut { at: Microns, shear_before: Fraction, shear_after: Fraction, moment: Fraction }

spec fn is_effect(value: Fraction, beam: Beam, effect: Effect, x: Int) -> Bool {
  effect_at(beam, effect, x).is_worth(value.numerator, value.denominator)
}

pub fn Cut.through(analysis: Analysis, cm: Position) -> Cut {
  require cm <= analysis.beam.length
  claim never panics

  // It reads what the loads and the reactions give, even at a jump or at an end of the beam.
  claim result.at == cm * microns_per_cm
  claim is_effect(result.shear_before, analysis.beam, :shear_before, result.at)
  claim is_effect(result.shear_after, analysis.beam, :shear_after, result.at)
  claim is_effect(result.moment, analysis.beam, :moment, result.at)

  stretches = analysis.stretches
  at = cm * microns_per_cm
  zero = Fraction { numerator: 0 }
  before = stretches.first_where(stretch => stretch.from < cm <= stretch.to)
  after = stretches.first_where(stretch => stretch.from <= cm < stretch.to)
  proof ends_are_free(analysis.beam)
  proof if cm > 0 { no_gap_at(stretches, cm - 1) }
  proof if cm < analysis.beam.length { no_gap_at(stretches, cm) }
  prove if before is some(stretch) {
    stretch.is_true_to(analysis.beam) and stretch.is_true_at(analysis.beam, at)
  }

  prove if after is some(stretch) {
    stretch.is_true_to(analysis.beam) and stretch.is_true_at(analysis.beam, at)
  }

  Cut {
    at,
    shear_before: before?.shear_at(at) else zero,
    shear_after: after?.shear_at(at) else zero,
    moment: before?.moment_at(at) else zero,
  }
}

pub fn Cut.shears(self) -> List<Fraction> {
  // A jump is never hidden, made up or given backward.
  spec jumps = @shear_before.numerator * @shear_after.denominator
    != @shear_after.numerator * @shear_before.denominator
  claim result.size == if jumps { 2 } else { 1 }
  claim result.first() == @shear_before and if jumps { result.last() == @shear_after }

  if @shear_before.equals(@shear_after) { [@shear_before] } else { [@shear_before, @shear_after] }
}

proof fn no_gap_at(stretches: [Stretch], cm: Int) {
  require are_joined(stretches), 0 <= cm < stretches[stretches.size - 1].to
  claim any stretch in stretches { stretch.from <= cm < stretch.to }

  if cm < stretches[stretches.size - 1].from { no_gap_at(stretches[..stretches.size - 1], cm) }
}
