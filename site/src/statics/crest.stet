// Along one stretch the moment rises and then falls, though either part may be empty. The point
// between the two is the crest. If it's inside the stretch, the shear passes through zero there.
import ./cubic { Microns }
import ./stretch { Stretch }

pub spec fn rises(stretch: Stretch, from: Int, to: Int) -> Bool {
  every x in from..=to {
    every y in x..=to { stretch.moment.value(x) <= stretch.moment.value(y) }
  }
}

pub spec fn falls(stretch: Stretch, from: Int, to: Int) -> Bool {
  every x in from..=to {
    every y in x..=to { stretch.moment.value(x) >= stretch.moment.value(y) }
  }
}

// Finds the first micrometer at which the formula stops rising, by halving.
pub fn crest_of(stretch: Stretch) -> Microns {
  claim stretch.start() <= result <= stretch.end()
  claim rises(stretch, stretch.start(), result) and falls(stretch, result, stretch.end())

  var low = stretch.start(), high = stretch.end()
  while low < high {
    // The moment still rises on the way in to `low`, and doesn't on the way out of `high`.
    invariant low == stretch.start() or step(stretch, low - 1) > 0
    invariant high == stretch.end() or step(stretch, high) <= 0

    middle = (low + high) / 2
    if stretch.moment.at(middle) < stretch.moment.at(middle + 1) {
      low = middle + 1
    } else {
      high = middle
    }
  }

  proof rises_up_to(stretch, low)
  proof falls_from(stretch, low)
  low
}

spec fn step(stretch: Stretch, x: Int) -> Int {
  stretch.moment.value(x + 1) - stretch.moment.value(x)
}

proof fn steps_shrink(stretch: Stretch, x: Int, y: Int) {
  require stretch.start() <= x <= y < stretch.end()
  claim step(stretch, y) <= step(stretch, x)

  // Two steps differ by the distance between them times a sum of two curvatures.
  mul_nonnegative(y - x, -stretch.moment.curvature(x) - stretch.moment.curvature(y + 1))
}

proof fn rises_up_to(stretch: Stretch, top: Int) {
  require stretch.start() <= top <= stretch.end()
  require top == stretch.start() or step(stretch, top - 1) > 0
  claim rises(stretch, stretch.start(), top)

  prove every x in stretch.start()..=top {
    every y in x..=top { stretch.moment.value(x) <= stretch.moment.value(y) }
  } by {
    if y > x { steps_shrink(stretch, y - 1, top - 1) }
  }
}

proof fn falls_from(stretch: Stretch, top: Int) {
  require stretch.start() <= top <= stretch.end()
  require top == stretch.end() or step(stretch, top) <= 0
  claim falls(stretch, top, stretch.end())

  prove every x in top..=stretch.end() {
    every y in x..=stretch.end() { stretch.moment.value(x) >= stretch.moment.value(y) }
  } by {
    if y > x { steps_shrink(stretch, top, y - 1) }
  }
}
