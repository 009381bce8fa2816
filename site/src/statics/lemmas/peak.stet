part of peak

spec fn can_be_compared(moment: Fraction) -> Bool {
  -most_numerator <= moment.numerator <= most_numerator and moment.denominator <= most_denominator
}

proof fn raise_limit(stretch: Stretch, low: Fraction, high: Fraction) {
  require stays_within(stretch, low)
  require size(low.numerator) * high.denominator <= size(high.numerator) * low.denominator
  claim stays_within(stretch, high)
}

proof fn found_the_greatest(stretches: [Stretch], top: Reading, limit: Fraction) {
  require any stretch in stretches { is_read_from(stretch, top) }
  require every stretch in stretches { stays_within(stretch, top.moment) }
  require limit.numerator == size(top.moment.numerator), limit.denominator == top.moment.denominator
  claim is_greatest(stretches, limit)

  prove every stretch in stretches {
    if is_read_from(stretch, top) { reaches(stretch, top.at, limit) }
  }
}

spec fn are_true_up_to(peaks: [Peak], stretches: [Stretch], limit: Fraction, end: Int) -> Bool {
  are_apart(peaks) and every peak in peaks { is_true(peak, stretches, limit) and peak.to <= end }
}

proof fn still_listed(before: [Peak], after: [Peak], stretch: Stretch, limit: Fraction) {
  require has_every_tie(before, stretch, limit)
  require every x: Microns {
    every sags: Bool {
      if is_listed(before, x, sags) { is_listed(after, x, sags) }
    }
  }

  claim has_every_tie(after, stretch, limit)
}

spec fn is_tie_in(stretch: Stretch, tie: Peak, limit: Fraction) -> Bool {
  stretch.start() <= tie.from <= tie.to <= stretch.end()
    and size(tie.moment.numerator) == limit.numerator
    and tie.moment.denominator == limit.denominator
    and every x in tie.from..=tie.to { gives(stretch, x, tie.moment) }
}

spec fn counts_as_tie(stretch: Stretch, x: Int, limit: Fraction) -> Bool {
  reaches(stretch, x, limit) or (x == crest_of(stretch) and may_give(stretch, x, limit))
}

// If the place ties, it's in the list.
spec fn has_place(ties: [Peak], stretch: Stretch, from: Int, to: Int, limit: Fraction) -> Bool {
  not counts_as_tie(stretch, from, limit)
    or any tie in ties { is_tie_at(tie, stretch, from, to, limit) }
}

spec fn is_tie_at(tie: Peak, stretch: Stretch, from: Int, to: Int, limit: Fraction) -> Bool {
  tie.from == from and tie.to == to and (tie.moment.numerator > 0) == sags_at(stretch, from, limit)
}

// Whether a tie at x sags. One that's only a tie by its crest's ceiling does.
spec fn sags_at(stretch: Stretch, x: Int, limit: Fraction) -> Bool {
  stretch.moment.value(x) > 0 or not reaches(stretch, x, limit)
}

// If the peak gets as far as the stretch's end, it's the stretch that gives it there.
spec fn ends_in(peak: Peak, stretch: Stretch) -> Bool {
  peak.to < stretch.end() or gives(stretch, peak.to, peak.moment)
}

proof fn nowhere_else_ties(ties: [Peak], stretch: Stretch, first: Int, last: Int, limit: Fraction) {
  require limit.numerator > 0, stays_within(stretch, limit), is_top(stretch, first, last)
  require has_place(ties, stretch, stretch.start(), stretch.start(), limit)
  require first == crest_of(stretch), has_place(ties, stretch, first, last, limit)
  require has_place(ties, stretch, stretch.end(), stretch.end(), limit)
  claim has_every_tie(ties, stretch, limit)

  prove every x in stretch.start()..=stretch.end() {
    if reaches(stretch, x, limit) { is_listed(ties, x, stretch.moment.value(x) > 0) }
  } by {
    a_tie_is_unbeaten(stretch, x, stretch.start(), limit)
    a_tie_is_unbeaten(stretch, x, first, limit)
    a_tie_is_unbeaten(stretch, x, stretch.end(), limit)
  }

  prove every x in stretch.start()..stretch.end() {
    every way: Ratio {
      if reaches_partway(stretch, x, way, limit) {
        is_listed_either_way(ties, x) or is_listed_either_way(ties, x + 1)
      }
    }
  } by {
    a_tie_between_micrometers(stretch, first, last, x, way, limit)
  }
}

proof fn a_tie_between_micrometers(
  stretch: Stretch,
  first: Int,
  last: Int,
  x: Int,
  way: Ratio,
  limit: Fraction,
) {
  require limit.numerator > 0, is_top(stretch, first, last), first == crest_of(stretch)
  require stretch.start() <= x < stretch.end(), reaches_partway(stretch, x, way, limit)
  claim reaches(stretch, x, limit)
    or reaches(stretch, x + 1, limit)
    or (first - 1 <= x <= last and may_give(stretch, first, limit))

  (share, parts) = (way.numerator, way.denominator)
  between_micrometers(stretch, first, last, x, share, parts)
  fine = stretch.moment.finer_value(x * parts + share, parts)
  (here, next) = (stretch.moment.value(x), stretch.moment.value(x + 1))
  bound = if fine < 0 {
    -min(here, next)
  } else if x + 1 < first {
    next
  } else if x > last {
    here
  } else {
    ceiling(stretch, first)
  }

  a_bound_reaches(
    size(fine),
    bound,
    parts * parts * parts,
    limit.numerator * stretch.denominator,
    limit.denominator,
  )
}

proof fn a_bound_reaches(fine: Int, bound: Int, scale: Int, numerator: Int, denominator: Int) {
  require scale > 0, numerator > 0, denominator > 0
  require fine <= bound * scale, fine * denominator >= numerator * scale
  claim bound > 0 and bound * denominator >= numerator
}

proof fn a_bound_stays_within(fine: Int, bound: Int, scale: Int, numerator: Int, denominator: Int) {
  require scale > 0, denominator > 0, fine <= bound * scale, bound * denominator <= numerator
  claim fine * denominator <= numerator * scale
}

proof fn a_tie_is_unbeaten(stretch: Stretch, x: Int, rival: Int, limit: Fraction) {
  require limit.numerator > 0, stays_within(stretch, limit), reaches(stretch, x, limit)
  require stretch.start() <= rival <= stretch.end()
  claim size(stretch.moment.value(rival)) <= size(stretch.moment.value(x))
  claim if stretch.moment.value(rival) == stretch.moment.value(x) { reaches(stretch, rival, limit) }
}
