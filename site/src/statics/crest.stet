// Along one stretch the moment rises and then falls, though either part may be empty. The point
// between the two is the crest. If it's inside the stretch, the shear passes through zero there.
import ./cubic { Cubic, Microns, microns_per_cm }
import ./fraction { Fraction }
import ./stretch { Stretch, most_curvature, most_numerator }

part lemmas/crest

// A crest that's between two micrometers is read at one of them, and so is too low by up to this
// many trillionths of a newton centimeter. That's 2.5 × 10⁻¹¹ kN·m.
pub const most_shortfall = 2_500_000

pub spec fn rises(stretch: Stretch, from: Int, to: Int) -> Bool {
  every x in from..=to {
    every y in x..=to { stretch.moment.value(x) <= stretch.moment.value(y) }
  }
}

pub spec fn falls(stretch: Stretch, from: Int, to: Int) -> Bool {
  every x in from..=to {
    every y in x..=to { stretch.moment.value(x) >= stretch.moment.value(y) }
  }
}

// Finds the first micrometer at which the formula stops rising, by halving.
pub fn crest_of(stretch: Stretch) -> Microns {
  claim never panics
  claim terminates
  claim stretch.start() <= result <= stretch.end()
  claim rises(stretch, stretch.start(), result) and falls(stretch, result, stretch.end())
  claim result == stretch.start() or step(stretch, result - 1) > 0

  var low = stretch.start(), high = stretch.end()
  while low < high {
    // The moment still rises on the way in to `low`, and doesn't on the way out of `high`.
    invariant low == stretch.start() or step(stretch, low - 1) > 0
    invariant high == stretch.end() or step(stretch, high) <= 0

    middle = (low + high) / 2
    if stretch.moment.at(middle) < stretch.moment.at(middle + 1) {
      low = middle + 1
    } else {
      high = middle
    }
  }

  proof rises_up_to(stretch, low)
  proof falls_from(stretch, low)
  low
}

// The first and the last micrometer at which the moment is highest. They differ if the stretch is
// level, or if its true crest is halfway between two micrometers.
pub fn top_of(stretch: Stretch) -> (Microns, Microns) {
  claim result.0 == crest_of(stretch) and is_top(stretch, result.0, result.1)

  crest = crest_of(stretch)
  if crest == stretch.end() or stretch.shear() == Cubic {} {
    proof top_ends_at(stretch, crest, stretch.end())
    return (crest, stretch.end())
  }

  last = if stretch.moment.at(crest + 1) == stretch.moment.at(crest) { crest + 1 } else { crest }

  // A third micrometer can't be as high, or the stretch would be level.
  proof {
    if crest + 2 <= stretch.end() { level_at_three(stretch, crest) }
    top_ends_at(stretch, crest, last)
  }

  (crest, last)
}

// The moment is level from `first` to `last`. It's lower everywhere else, and lowest only at an
// end.
pub spec fn is_top(stretch: Stretch, first: Int, last: Int) -> Bool {
  (formula, start, end) = (stretch.moment, stretch.start(), stretch.end())
  start <= first <= last <= end
    and (every x in first..=last { formula.value(x) == formula.value(first) })
    and (every x in start..first {
      formula.value(x) < formula.value(first)
        and (x == start or formula.value(start) < formula.value(x))
    })
    and every x in last + 1..=end {
      formula.value(x) < formula.value(last) and (x == end or formula.value(end) < formula.value(x))
    }
}

// The most that the moment can be, even between micrometers. Where the shear passes through zero,
// the true crest is within a micrometer of `crest`, and is under the tangent there.
pub fn ceiling_at(stretch: Stretch, crest: Microns) -> Fraction {
  claim result.numerator.abs() <= most_numerator + most_numerator / microns_per_cm
  claim result.numerator == ceiling(stretch, crest) and result.denominator == stretch.denominator

  (moment, shear) = (stretch.moment_at(crest), stretch.shear())
  if shear.at(stretch.start()) <= 0 or shear.at(stretch.end()) >= 0 { return moment }
  rise = stretch.shear_at(crest).numerator.abs() / microns_per_cm
  Fraction { ..moment, numerator: moment.numerator + rise }
}

pub spec fn ceiling(stretch: Stretch, crest: Int) -> Int {
  is_rounded = tilt(stretch, stretch.start()) > 0 and tilt(stretch, stretch.end()) < 0
  stretch.moment.value(crest) + if is_rounded { tilt(stretch, crest).abs() } else { 0 }
}

pub proof fn the_ceiling_is_close(stretch: Stretch, first: Int, last: Int) {
  require is_top(stretch, first, last)
  claim ceiling(stretch, first)
    <= stretch.moment.value(first) + most_shortfall * stretch.denominator

  // The moment doesn't rise on either side of the top, so its tangent only can by the curvature.
  if first > stretch.start() { tilts_are_near_a_step(stretch, first - 1) }
  if first < stretch.end() { tilts_are_near_a_step(stretch, first) }
}

// How much the tangent at x rises in a micrometer.
spec fn tilt(stretch: Stretch, x: Int) -> Int {
  claim result * microns_per_cm == stretch.moment.gradient(x)

  (formula, k) = (stretch.moment, microns_per_cm)
  formula.linear * k * k + 2 * formula.square * k * x + 3 * formula.cube * x * x
}

spec fn step(stretch: Stretch, x: Int) -> Int {
  stretch.moment.value(x + 1) - stretch.moment.value(x)
}
