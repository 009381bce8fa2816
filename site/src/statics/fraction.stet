// An exact quantity. Reactions and moments are seldom whole numbers, and rounding one could turn a
// zero into a pull, or hide a tie between two peaks.
pub data Fraction { numerator: i128, denominator: Int = 1 } where denominator > 0

pub fn Fraction.to_float(self) -> F64 { F64(@numerator) / F64(@denominator) }

pub fn Fraction.abs(self) -> Fraction { Fraction { ..self, numerator: @numerator.abs() } }

pub fn Fraction.equals(self, other: Fraction) -> Bool {
  @numerator * other.denominator == other.numerator * @denominator
}

pub fn Fraction.is_above(self, other: Fraction) -> Bool {
  @numerator * other.denominator > other.numerator * @denominator
}

// Compares sizes, whatever the signs.
pub fn Fraction.is_larger_than(self, other: Fraction) -> Bool {
  @numerator.abs() * other.denominator > other.numerator.abs() * @denominator
}
