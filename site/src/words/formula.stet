// Writes a stretch's formulas as a student would, in kN and kN·m, with x in meters.
import ../statics/cubic { Cubic }
import ../statics/fraction { Fraction }
import ../statics/stretch { Stretch }
import ./numbers

pub table Notation | label: Str {
  decimals         | "Decimals"
  fractions        | "Exact fractions"
}

const powers: List<Text> = ["", "x", "x²", "x³"]

pub fn shear(stretch: Stretch, notation: Notation) -> Text {
  polynomial(stretch.shear(), stretch.denominator * 1000, stretch.to, notation)
}

pub fn moment(stretch: Stretch, notation: Notation) -> Text {
  polynomial(stretch.moment, stretch.denominator * 100_000, stretch.to, notation)
}

fn polynomial(cubic: Cubic, denominator: Int, furthest_cm: Int, notation: Notation) -> Text {
  var text = ""
  for power, count in reverse [cubic.constant, cubic.linear, cubic.square, cubic.cube] {
    size = Fraction { numerator: i128(count.abs()) * Int(100).pow(power), denominator }
    number = match notation {
      :decimals => numbers.rounded(size, 0, places_for(power, furthest_cm))
      :fractions => lowest_terms(size)
    }

    if number == "0" { continue }
    text += sign(count < 0, text.is_empty()) + term(number, power)
  }

  if text.is_empty() { "0" } else { text }
}

table sign(is_negative: Bool, is_first: Bool) -> Str {
  false | true  => ""
  true  | true  => "−"
  false | false => " + "
  true  | false => " − "
}

fn term(number: Str, power: Int) -> Text {
  if power == 0 { return number }
  if number == "1" { return powers[power] }
  if number.has('/') { "({number}){powers[power]}" } else { "{number}{powers[power]}" }
}

// Far along a beam, x³ multiplies a rounding error thousands of times. So each term gets enough
// places to stay within 0.001 of the truth, all the way along its stretch.
fn places_for(power: Int, furthest_cm: Int) -> Int {
  var places = 3
  while furthest_cm.pow(power) > 2 * Int(10).pow(2 * power + places - 3) { places += 1 }
  places
}

fn lowest_terms(value: Fraction) -> Text {
  var common = value.numerator, rest = i128(value.denominator)
  while rest != 0 { (common, rest) = (rest, common % rest) }
  (above, below) = (value.numerator / common, value.denominator / common)
  if below == 1 { "{above}" } else { "{above}/{below}" }
}
