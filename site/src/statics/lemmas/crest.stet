part of crest

proof fn steps_shrink(stretch: Stretch, x: Int, y: Int) {
  require stretch.start() <= x <= y < stretch.end()
  claim step(stretch, y) <= step(stretch, x)

  // Two steps differ by the distance between them times a sum of two curvatures.
  mul_nonnegative(y - x, -stretch.moment.curvature(x) - stretch.moment.curvature(y + 1))
}

proof fn rises_up_to(stretch: Stretch, top: Int) {
  require stretch.start() <= top <= stretch.end()
  require top == stretch.start() or step(stretch, top - 1) > 0
  claim rises(stretch, stretch.start(), top)

  prove every x in stretch.start()..=top {
    every y in x..=top { stretch.moment.value(x) <= stretch.moment.value(y) }
  } by {
    if y > x { steps_shrink(stretch, y - 1, top - 1) }
  }
}

proof fn falls_from(stretch: Stretch, top: Int) {
  require stretch.start() <= top <= stretch.end()
  require top == stretch.end() or step(stretch, top) <= 0
  claim falls(stretch, top, stretch.end())

  prove every x in top..=stretch.end() {
    every y in x..=stretch.end() { stretch.moment.value(x) >= stretch.moment.value(y) }
  } by {
    if y > x { steps_shrink(stretch, top, y - 1) }
  }
}

// A formula that's the same at three micrometers in a row is level all the way along.
proof fn level_at_three(stretch: Stretch, x: Int) {
  require stretch.start() <= x <= stretch.end() - 2
  claim if step(stretch, x) == 0 and step(stretch, x + 1) == 0 {
    stretch.moment.linear == 0 and stretch.moment.square == 0 and stretch.moment.cube == 0
  } by {
    prove stretch.moment.curvature(x + 1) == 0
  }
}

proof fn top_ends_at(stretch: Stretch, first: Int, last: Int) {
  spec formula = stretch.moment

  require stretch.start() <= first <= last <= stretch.end()
  require every x in first..=last { formula.value(x) == formula.value(first) }
  require first == stretch.start() or step(stretch, first - 1) > 0
  require last == stretch.end() or step(stretch, last) < 0

  claim is_top(stretch, first, last)

  (start, end) = (stretch.start(), stretch.end())
  rises_up_to(stretch, first)
  falls_from(stretch, last)
  prove every x in start..first {
    formula.value(x) < formula.value(first)
      and (x == start or formula.value(start) < formula.value(x))
  } by {
    steps_shrink(stretch, start, first - 1)
    prove formula.value(x) <= formula.value(first - 1)
    prove x == start or formula.value(start + 1) <= formula.value(x)
  }

  prove every x in last + 1..=end {
    formula.value(x) < formula.value(last) and (x == end or formula.value(end) < formula.value(x))
  } by {
    steps_shrink(stretch, last, end - 1)
    prove formula.value(x) <= formula.value(last + 1)
    prove x == end or formula.value(end - 1) <= formula.value(x)
  }
}

// Between the micrometers x and x + 1, the moment is no lower than at both. It's no higher than at
// both either, unless one of them is at the top, and then it's under the ceiling.
pub proof fn between_micrometers(
  stretch: Stretch,
  first: Int,
  last: Int,
  x: Int,
  share: Int,
  parts: Int,
) {
  require is_top(stretch, first, last)
  require stretch.start() <= x < stretch.end(), 0 < share < parts

  spec fine = stretch.moment.finer_value(x * parts + share, parts)
  spec here = stretch.moment.value(x)
  spec next = stretch.moment.value(x + 1)
  spec scale = parts * parts * parts
  claim fine >= min(here, next) * scale
  claim fine <= ceiling(stretch, first) * scale
  claim if x + 1 < first { fine <= next * scale }
  claim if x > last { fine <= here * scale }

  at = x * parts + share
  over_the_chord(stretch, x, share, parts)
  prove here <= stretch.moment.value(first) and next <= stretch.moment.value(first)
  mul_monotonic(here, ceiling(stretch, first), scale)
  mul_monotonic(next, ceiling(stretch, first), scale)
  if x + 1 < first { tilts_around_a_step(stretch, x + 1, first - 1) }
  if x > first { tilts_around_a_step(stretch, x, first) }
  if tilt(stretch, stretch.start()) <= 0 { tilts_shrink(stretch, stretch.start(), x) }
  if tilt(stretch, stretch.end()) >= 0 { tilts_shrink(stretch, x + 1, stretch.end()) }
  under_the_tangent(stretch, x, share, parts)
  under_the_tangent(stretch, x + 1, share - parts, parts)
}

proof fn tilts_shrink(stretch: Stretch, x: Int, y: Int) {
  require stretch.start() <= x <= y <= stretch.end()
  claim tilt(stretch, y) <= tilt(stretch, x)

  mul_nonnegative(y - x, -stretch.moment.curvature(x) - stretch.moment.curvature(y))
}

proof fn tilts_around_a_step(stretch: Stretch, x: Int, y: Int) {
  require stretch.start() <= x <= stretch.end(), stretch.start() <= y < stretch.end()
  claim if x <= y {
    tilt(stretch, x) >= step(stretch, y)
  } else {
    tilt(stretch, x) <= step(stretch, y)
  }

  prove stretch.moment.curvature(y) <= 0 and stretch.moment.curvature(y + 1) <= 0

  if x <= y { tilts_shrink(stretch, x, y) } else { tilts_shrink(stretch, y + 1, x) }
}

proof fn tilts_are_near_a_step(stretch: Stretch, x: Int) {
  require stretch.start() <= x < stretch.end()
  claim tilt(stretch, x) <= step(stretch, x) + most_curvature * stretch.denominator
  claim tilt(stretch, x + 1) >= step(stretch, x) - most_curvature * stretch.denominator
}

proof fn over_the_chord(stretch: Stretch, x: Int, share: Int, parts: Int) {
  require stretch.start() <= x < stretch.end(), 0 < share < parts

  spec formula = stretch.moment
  spec low = min(formula.value(x), formula.value(x + 1))
  claim formula.finer_value(x * parts + share, parts) >= low * parts * parts * parts

  rest = parts - share
  bow = -(parts + rest) * formula.curvature(x) - (parts + share) * formula.curvature(x + 1)
  chord = rest * formula.value(x) + share * formula.value(x + 1)
  prove 3 * formula.finer_value(x * parts + share, parts)
    == 3 * parts * parts * chord + share * rest * bow

  // The curve bows upward from the chord, since it curves downward at both ends.
  prove share * rest * bow >= 0 by { mul_nonnegative(share * rest, bow) }

  // The chord is no lower than its lower end.
  prove chord >= low * parts
}

// A negative share is to the left of x.
proof fn under_the_tangent(stretch: Stretch, x: Int, share: Int, parts: Int) {
  spec side = if share < 0 { -1 } else { 1 }

  require stretch.start() <= x <= stretch.end(), stretch.start() <= x + side <= stretch.end()
  require -parts < share < parts

  spec formula = stretch.moment
  spec rise = max(side * tilt(stretch, x), 0)
  claim formula.finer_value(x * parts + share, parts)
    <= (formula.value(x) + rise) * parts * parts * parts

  expanding_about(stretch, x, share, parts)
  curving_down(formula.curvature(x), formula.cube, share, parts)
}

proof fn curving_down(curvature: Int, cube: Int, share: Int, parts: Int) {
  require -parts < share < parts, curvature <= 0
  require if share < 0 { curvature - 3 * cube <= 0 } else { curvature + 3 * cube <= 0 }
  claim share * share * (parts * curvature + share * cube) <= 0
}

// This is Taylor's series, which for a cubic has four terms.
proof fn expanding_about(stretch: Stretch, x: Int, share: Int, parts: Int) {
  spec formula = stretch.moment
  claim formula.finer_value(x * parts + share, parts)
    == parts * parts * (parts * formula.value(x) + share * tilt(stretch, x))
      + share * share * (parts * formula.curvature(x) + share * formula.cube)
}
