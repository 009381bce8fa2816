part of peak

proof fn same_denominator(stretch: Stretch, limit: Fraction) {
  require limit.denominator == stretch.denominator
  require every x in stretch.start()..=stretch.end() {
    size(stretch.moment.value(x)) <= size(limit.numerator)
  }

  claim stays_within(stretch, limit)
}

proof fn raise_limit(stretch: Stretch, low: Fraction, high: Fraction) {
  require stays_within(stretch, low)
  require size(low.numerator) * high.denominator <= size(high.numerator) * low.denominator
  claim stays_within(stretch, high)
}

proof fn found_the_greatest(stretches: [Stretch], top: Reading, limit: Fraction) {
  require any stretch in stretches { is_read_from(stretch, top) }
  require every stretch in stretches { stays_within(stretch, top.moment) }
  require limit.numerator == size(top.moment.numerator), limit.denominator == top.moment.denominator
  claim is_greatest(stretches, limit)

  prove every stretch in stretches {
    if is_read_from(stretch, top) { reaches(stretch, top.at, limit) }
  }
}

spec fn are_true_up_to(peaks: [Peak], stretches: [Stretch], limit: Fraction, end: Int) -> Bool {
  are_apart(peaks) and every peak in peaks { is_true(peak, stretches, limit) and peak.to <= end }
}

spec fn is_tie_in(stretch: Stretch, tie: Peak, limit: Fraction) -> Bool {
  stretch.start() <= tie.from <= tie.to <= stretch.end()
    and size(tie.moment.numerator) == limit.numerator
    and tie.moment.denominator == limit.denominator
    and every x in tie.from..=tie.to { gives(stretch, x, tie.moment) }
}

// If the place ties, it's in the list.
spec fn has_place(ties: [Peak], stretch: Stretch, from: Int, to: Int, limit: Fraction) -> Bool {
  not reaches(stretch, from, limit) or any tie in ties { tie.from == from and tie.to == to }
}

proof fn nowhere_else_ties(ties: [Peak], stretch: Stretch, first: Int, last: Int, limit: Fraction) {
  require limit.numerator > 0, stays_within(stretch, limit), is_top(stretch, first, last)
  require has_place(ties, stretch, stretch.start(), stretch.start(), limit)
  require has_place(ties, stretch, first, last, limit)
  require has_place(ties, stretch, stretch.end(), stretch.end(), limit)
  claim has_every_tie(ties, stretch, limit)

  prove every x in stretch.start()..=stretch.end() {
    if reaches(stretch, x, limit) { is_listed(ties, x) }
  } by {
    a_tie_is_unbeaten(stretch, x, stretch.start(), limit)
    a_tie_is_unbeaten(stretch, x, first, limit)
    a_tie_is_unbeaten(stretch, x, stretch.end(), limit)
    prove x == stretch.start() or first <= x <= last or x == stretch.end()
  }
}

proof fn a_tie_is_unbeaten(stretch: Stretch, x: Int, rival: Int, limit: Fraction) {
  require limit.numerator > 0, stays_within(stretch, limit), reaches(stretch, x, limit)
  require stretch.start() <= rival <= stretch.end()
  claim size(stretch.moment.value(rival)) <= size(stretch.moment.value(x))
  claim if stretch.moment.value(rival) == stretch.moment.value(x) { reaches(stretch, rival, limit) }

  scaling_keeps_order(
    size(stretch.moment.value(rival)),
    size(stretch.moment.value(x)),
    limit.denominator,
  )
}

proof fn listing_more(fewer: [Peak], more: [Peak], stretch: Stretch, limit: Fraction) {
  require has_every_tie(fewer, stretch, limit)
  require every x: Microns {
    if is_listed(fewer, x) { is_listed(more, x) }
  }

  claim has_every_tie(more, stretch, limit)
}
