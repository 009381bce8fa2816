// What's inside the beam at one place.
import ./beam { Position }
import ./cubic { Microns, microns_per_cm }
import ./fraction { Fraction }
import ./stretch { Stretch }

// The shear jumps under a point load or a support, so it's given for both sides.
pub data Cut { at: Microns, shear_before: Fraction, shear_after: Fraction, moment: Fraction }

pub fn Cut.through(stretches: [Stretch], cm: Position) -> Cut {
  at = cm * microns_per_cm
  zero = Fraction { numerator: 0 }
  before = stretches.first_where(stretch => stretch.from < cm <= stretch.to)
  after = stretches.first_where(stretch => stretch.from <= cm < stretch.to)
  Cut {
    at,
    shear_before: before?.shear_at(at) else zero,
    shear_after: after?.shear_at(at) else zero,
    moment: before?.moment_at(at) else zero,
  }
}

pub fn Cut.shears(self) -> List<Fraction> {
  if @shear_before.equals(@shear_after) { [@shear_before] } else { [@shear_before, @shear_after] }
}
