// Writes exact quantities in meters and kilonewtons. This is the only place where they're rounded
// for reading.
import ../statics/crest { most_shortfall }
import ../statics/fraction { Fraction }

const usual_places = 2
const most_places = 6

// Writes a count of tenths, hundredths and so on, without zeros at the end.
pub fn decimal(count: Int, places: Int) -> Text {
  unit = Int(10).pow(places)
  whole = "{if count < 0 { "−" } else { "" }}{count.abs() / unit}"
  if count % unit == 0 { return whole }
  if count % 10 == 0 { return decimal(count / 10, places - 1) }
  "{whole}.{(count.abs() % unit).zero_pad(places)}"
}

// Writes `value` divided by ten to the power of `zeros`, to a number of decimal places.
pub fn rounded(value: Fraction, zeros: Int, places: Int) -> Text {
  numerator = value.numerator * Int(10).pow(max(places - zeros, 0))
  denominator = i128(value.denominator) * Int(10).pow(max(zeros - places, 0))
  count = numerator.div_round(denominator, :half_up) else panic("a denominator is positive")
  decimal(Int(count), places)
}

// A small quantity gets more places, so that "0" always means exactly zero.
fn quantity(value: Fraction, zeros: Int) -> Text {
  for places in usual_places..=most_places {
    written = rounded(value, zeros, places)
    if written != "0" or value.numerator == 0 { return written }
  }

  "≈0"
}

pub fn meters(cm: Int) -> Text { decimal(cm, 2) }

// A place that was worked out is given to the millimeter.
pub fn place(microns: Int) -> Text { rounded(Fraction { numerator: microns }, 6, 3) }

// A turn's two ends are a micrometer or two apart even when it's a single point.
pub fn places(from: Int, to: Int) -> Text {
  if to - from <= 2 { "{place((from + to) / 2)} m" } else { "{place(from)} to {place(to)} m" }
}

pub fn intensity(newtons_per_cm: Int) -> Text { decimal(newtons_per_cm, 1) }

// Every force is written in kN, and every moment in kN·m. Each function is named for the unit that
// it takes. These two take the sizes that a beam keeps, and write them in full.
pub fn force_from_whole_newtons(newtons: Int) -> Text { decimal(newtons, 3) }
pub fn moment_from_newton_meters(newton_meters: Int) -> Text { decimal(newton_meters, 3) }

// These take what was worked out, such as a reaction, and round it.
pub fn force_from_newtons(newtons: Fraction) -> Text { quantity(newtons, 3) }
pub fn moment_from_newton_cm(newton_cm: Fraction) -> Text { quantity(newton_cm, 5) }

// A stretch's formulas give trillionths of a newton, and of a newton centimeter.
pub fn force_from_trillionths(value: Fraction) -> Text { quantity(value, 12 + 3) }

// A crest may have been read a hair too low, which mustn't turn an exact 3.125 into 3.12. Every
// moment is given that hair, so that a cut and a peak of the same size are written alike.
pub fn moment_from_trillionths(value: Fraction) -> Text {
  hair = value.numerator.sign() * most_shortfall * value.denominator
  quantity(Fraction { ..value, numerator: value.numerator + hair }, 12 + 5)
}

// This follows a moment's size. A zero has no direction.
pub fn way_of_turning(counterclockwise: i128) -> Text {
  if counterclockwise == 0 { return "" }
  if counterclockwise > 0 { " counterclockwise" } else { " clockwise" }
}

expect meters(250) == "2.5" and meters(1000) == "10" and meters(5) == "0.05"
expect force_from_whole_newtons(-500) == "−0.5"
expect force_from_newtons(Fraction { numerator: 20_000, denominator: 3 }) == "6.67"
expect force_from_newtons(Fraction { numerator: -1005 }) == "−1.01"
expect force_from_newtons(Fraction { numerator: -1, denominator: 3 }) == "−0.0003"
expect moment_from_trillionths(Fraction { numerator: 0 }) == "0"
expect moment_from_trillionths(Fraction { numerator: -1, denominator: 24_000_000 }) == "≈0"
expect places(1_999_999, 4_000_001) == "2 to 4 m"
expect places(1_062_499, 1_062_501) == "1.063 m"
