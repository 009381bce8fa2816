// Along one stretch the moment rises and then falls, though either part may be empty. The point
// between the two is the crest. If it's inside the stretch, the shear passes through zero there.
import ./cubic { Cubic, Microns }
import ./stretch { Stretch }

pub spec fn rises(stretch: Stretch, from: Int, to: Int) -> Bool {
  every x in from..=to {
    every y in x..=to { stretch.moment.value(x) <= stretch.moment.value(y) }
  }
}

pub spec fn falls(stretch: Stretch, from: Int, to: Int) -> Bool {
  every x in from..=to {
    every y in x..=to { stretch.moment.value(x) >= stretch.moment.value(y) }
  }
}

// Finds the first micrometer at which the formula stops rising, by halving.
pub fn crest_of(stretch: Stretch) -> Microns {
  claim stretch.start() <= result <= stretch.end()
  claim rises(stretch, stretch.start(), result) and falls(stretch, result, stretch.end())
  claim result == stretch.start() or step(stretch, result - 1) > 0

  var low = stretch.start(), high = stretch.end()
  while low < high {
    // The moment still rises on the way in to `low`, and doesn't on the way out of `high`.
    invariant low == stretch.start() or step(stretch, low - 1) > 0
    invariant high == stretch.end() or step(stretch, high) <= 0

    middle = (low + high) / 2
    if stretch.moment.at(middle) < stretch.moment.at(middle + 1) {
      low = middle + 1
    } else {
      high = middle
    }
  }

  proof rises_up_to(stretch, low)
  proof falls_from(stretch, low)
  low
}

// The first and the last micrometer at which the moment is highest. They differ if the stretch is
// level, or if its true crest is halfway between two micrometers.
pub fn top_of(stretch: Stretch) -> (Microns, Microns) {
  claim result.0 == crest_of(stretch) and is_top(stretch, result.0, result.1)

  crest = crest_of(stretch)
  if crest == stretch.end() or stretch.shear() == Cubic {} {
    proof top_ends_at(stretch, crest, stretch.end())
    return (crest, stretch.end())
  }

  last = if stretch.moment.at(crest + 1) == stretch.moment.at(crest) { crest + 1 } else { crest }
  proof if crest + 2 <= stretch.end() { level_at_three(stretch, crest) }
  proof top_ends_at(stretch, crest, last)
  (crest, last)
}

// The moment is level from `first` to `last`. It's lower everywhere else, and lowest only at an
// end.
pub spec fn is_top(stretch: Stretch, first: Int, last: Int) -> Bool {
  (formula, start, end) = (stretch.moment, stretch.start(), stretch.end())
  start <= first <= last <= end
    and (every x in first..=last { formula.value(x) == formula.value(first) })
    and (every x in start..first {
      formula.value(x) < formula.value(first)
        and (x == start or formula.value(start) < formula.value(x))
    })
    and every x in last + 1..=end {
      formula.value(x) < formula.value(last) and (x == end or formula.value(end) < formula.value(x))
    }
}

spec fn step(stretch: Stretch, x: Int) -> Int {
  stretch.moment.value(x + 1) - stretch.moment.value(x)
}

proof fn steps_shrink(stretch: Stretch, x: Int, y: Int) {
  require stretch.start() <= x <= y < stretch.end()
  claim step(stretch, y) <= step(stretch, x)

  // Two steps differ by the distance between them times a sum of two curvatures.
  mul_nonnegative(y - x, -stretch.moment.curvature(x) - stretch.moment.curvature(y + 1))
}

proof fn rises_up_to(stretch: Stretch, top: Int) {
  require stretch.start() <= top <= stretch.end()
  require top == stretch.start() or step(stretch, top - 1) > 0
  claim rises(stretch, stretch.start(), top)

  prove every x in stretch.start()..=top {
    every y in x..=top { stretch.moment.value(x) <= stretch.moment.value(y) }
  } by {
    if y > x { steps_shrink(stretch, y - 1, top - 1) }
  }
}

proof fn falls_from(stretch: Stretch, top: Int) {
  require stretch.start() <= top <= stretch.end()
  require top == stretch.end() or step(stretch, top) <= 0
  claim falls(stretch, top, stretch.end())

  prove every x in top..=stretch.end() {
    every y in x..=stretch.end() { stretch.moment.value(x) >= stretch.moment.value(y) }
  } by {
    if y > x { steps_shrink(stretch, top, y - 1) }
  }
}

// A formula that's the same at three micrometers in a row is level all the way along.
proof fn level_at_three(stretch: Stretch, x: Int) {
  require stretch.start() <= x <= stretch.end() - 2
  claim if step(stretch, x) == 0 and step(stretch, x + 1) == 0 {
    stretch.moment.linear == 0 and stretch.moment.square == 0 and stretch.moment.cube == 0
  } by {
    prove stretch.moment.curvature(x + 1) == 0
    prove stretch.moment.curvature(x) <= 0 and stretch.moment.curvature(x + 2) <= 0
    prove stretch.moment.cube == 0
  }
}

proof fn top_ends_at(stretch: Stretch, first: Int, last: Int) {
  spec formula = stretch.moment

  require stretch.start() <= first <= last <= stretch.end()
  require every x in first..=last { formula.value(x) == formula.value(first) }
  require first == stretch.start() or step(stretch, first - 1) > 0
  require last == stretch.end() or step(stretch, last) < 0

  claim is_top(stretch, first, last)

  (start, end) = (stretch.start(), stretch.end())
  rises_up_to(stretch, first)
  falls_from(stretch, last)
  prove every x in start..first {
    formula.value(x) < formula.value(first)
      and (x == start or formula.value(start) < formula.value(x))
  } by {
    steps_shrink(stretch, start, first - 1)
    prove formula.value(x) <= formula.value(first - 1)
    prove x == start or formula.value(start + 1) <= formula.value(x)
  }

  prove every x in last + 1..=end {
    formula.value(x) < formula.value(last) and (x == end or formula.value(end) < formula.value(x))
  } by {
    steps_shrink(stretch, last, end - 1)
    prove formula.value(x) <= formula.value(last + 1)
    prove x == end or formula.value(end - 1) <= formula.value(x)
  }
}
