// Finds the greatest bending moment from the formulas, and every place where it's reached.
import ./crest {
  between_micrometers, ceiling, ceiling_at, crest_of, is_top, most_shortfall, the_ceiling_is_close,
  top_of,
}
import ./cubic { Microns, microns_per_cm }
import ./fraction { Fraction }
import ./ratio { Ratio }
import ./stretch { Stretch, are_joined, most_denominator, most_numerator }

part lemmas/peak

pub data Reading { at: Microns, moment: Fraction }

// A peak is one point, unless the moment stays level there.
pub data Peak { from: Microns, to: Microns, moment: Fraction }

spec fn size(number: Int) -> Int { number.abs() }

// Whether the moment, sagging or arching, is within `limit` at every micrometer of the stretch.
spec fn stays_within(stretch: Stretch, limit: Fraction) -> Bool {
  every x in stretch.start()..=stretch.end() {
    size(stretch.moment.value(x)) * limit.denominator <= size(limit.numerator) * stretch.denominator
  }
}

// The reading is what the stretch's formula gives at one of its ends, or at its crest.
spec fn is_read_from(stretch: Stretch, reading: Reading) -> Bool {
  stretch.start() <= reading.at <= stretch.end()
    and (reading.at == stretch.start()
      or reading.at == crest_of(stretch)
      or reading.at == stretch.end())
    and reading.moment.numerator == stretch.moment.value(reading.at)
    and reading.moment.denominator == stretch.denominator
}

// The stretch has just this moment at x, or else x stands for a crest that may have it.
spec fn gives(stretch: Stretch, x: Int, moment: Fraction) -> Bool {
  opaque
  stretch.start() <= x <= stretch.end()
    and (stretch.moment.value(x) * moment.denominator == moment.numerator * stretch.denominator
      or may_give(stretch, x, moment))
}

// A crest between two micrometers is a little higher than either, and it isn't worked out exactly.
// So it counts as a tie if its ceiling reaches the moment.
spec fn may_give(stretch: Stretch, x: Int, moment: Fraction) -> Bool {
  crest = crest_of(stretch)
  moment.numerator > 0
    and stretch.moment.value(x) == stretch.moment.value(crest)
    and ceiling(stretch, crest) * moment.denominator >= moment.numerator * stretch.denominator
}

// The moment at x, sagging or arching, is at least `limit`.
spec fn reaches(stretch: Stretch, x: Int, limit: Fraction) -> Bool {
  opaque
  size(stretch.moment.value(x)) * limit.denominator >= limit.numerator * stretch.denominator
}

// It's that large at some fraction of the way from x to the next micrometer.
spec fn reaches_just_after(stretch: Stretch, x: Int, limit: Fraction) -> Bool {
  opaque
  any way: Ratio { reaches_partway(stretch, x, way, limit) }
}

spec fn reaches_partway(stretch: Stretch, x: Int, way: Ratio, limit: Fraction) -> Bool {
  opaque
  (share, parts) = (way.numerator, way.denominator)
  0 < share < parts
    and size(stretch.moment.finer_value(x * parts + share, parts)) * limit.denominator
      >= limit.numerator * stretch.denominator * (parts * parts * parts)
}

spec fn is_greatest(stretches: [Stretch], limit: Fraction) -> Bool {
  limit.numerator >= 0
    and (every stretch in stretches { stays_within(stretch, limit) })
    and any stretch in stretches {
      any x in stretch.start()..=stretch.end() { reaches(stretch, x, limit) }
    }
}

// The peak's moment is as large as `limit`, and the formulas give it from one end to the other.
spec fn is_true(peak: Peak, stretches: [Stretch], limit: Fraction) -> Bool {
  peak.from <= peak.to
    and size(peak.moment.numerator) == limit.numerator
    and peak.moment.denominator == limit.denominator
    and every x in peak.from..=peak.to {
      any stretch in stretches { gives(stretch, x, peak.moment) }
    }
}

// The two sides of a jump can only tie by bending opposite ways, so one doesn't stand for the
// other.
spec fn is_listed(peaks: [Peak], x: Int, sags: Bool) -> Bool {
  any peak in peaks {
    peak.from <= x <= peak.to and (peak.moment.numerator > 0) == sags
  }
}

spec fn is_listed_either_way(peaks: [Peak], x: Int) -> Bool {
  is_listed(peaks, x, true) or is_listed(peaks, x, false)
}

// A tie that's between two micrometers is listed at one of them.
spec fn has_every_tie(peaks: [Peak], stretch: Stretch, limit: Fraction) -> Bool {
  every x in stretch.start()..=stretch.end() {
    (if reaches(stretch, x, limit) { is_listed(peaks, x, stretch.moment.value(x) > 0) })
      and if x < stretch.end() and reaches_just_after(stretch, x, limit) {
        is_listed_either_way(peaks, x) or is_listed_either_way(peaks, x + 1)
      }
  }
}

// They go from left to right, and none is listed twice or in pieces.
spec fn are_apart(peaks: [Peak]) -> Bool {
  every i in 1..peaks.size {
    peaks[i - 1].to <= peaks[i].from
      and (peaks[i - 1].to + 1 < peaks[i].from or peaks[i - 1].moment != peaks[i].moment)
  }
}

// Two peaks only share a place as the two sides of a join, and then the left side comes first.
spec fn are_left_first(peaks: [Peak], stretches: [Stretch]) -> Bool {
  every i in 1..peaks.size {
    peaks[i - 1].to < peaks[i].from
      or are_sides(stretches, peaks[i].from, peaks[i - 1].moment, peaks[i].moment)
  }
}

spec fn are_sides(stretches: [Stretch], x: Int, left: Fraction, right: Fraction) -> Bool {
  opaque
  any i in 1..stretches.size {
    gives(stretches[i - 1], x, left) and gives(stretches[i], x, right)
  }
}

spec fn are_peaks_at(peaks: [Peak], stretches: [Stretch], limit: Fraction) -> Bool {
  if limit.numerator == 0 { return peaks.size == 0 }
  are_apart(peaks)
    and are_left_first(peaks, stretches)
    and (every peak in peaks { is_true(peak, stretches, limit) })
    and every stretch in stretches { has_every_tie(peaks, stretch, limit) }
}

// The peaks are just the places that have the greatest moment. An unbent beam has none.
pub spec fn are_peaks_of(peaks: [Peak], stretches: [Stretch]) -> Bool {
  any limit: Fraction {
    is_greatest(stretches, limit) and are_peaks_at(peaks, stretches, limit)
  }
}

// Counting a crest as a tie by its ceiling never lists a place whose moment is noticeably lower.
pub proof fn a_listed_crest_is_close(stretch: Stretch, x: Int, moment: Fraction) {
  require may_give(stretch, x, moment)
  claim (stretch.moment.value(x) + most_shortfall * stretch.denominator) * moment.denominator
    >= moment.numerator * stretch.denominator

  (first, last) = top_of(stretch)
  the_ceiling_is_close(stretch, first, last)
}

// Reading only at micrometers never hides a moment that's noticeably greater.
pub proof fn nothing_greater_hides(
  stretch: Stretch,
  limit: Fraction,
  x: Int,
  share: Int,
  parts: Int,
) {
  require stays_within(stretch, limit), stretch.start() <= x < stretch.end(), 0 < share < parts
  claim size(stretch.moment.finer_value(x * parts + share, parts)) * limit.denominator
    <= (size(limit.numerator) + most_shortfall * limit.denominator) * stretch.denominator
      * (parts * parts * parts)

  (first, last) = top_of(stretch)
  the_ceiling_is_close(stretch, first, last)
  between_micrometers(stretch, first, last, x, share, parts)
  fine = stretch.moment.finer_value(x * parts + share, parts)
  lowest = min(stretch.moment.value(x), stretch.moment.value(x + 1))
  a_bound_stays_within(
    size(fine),
    if fine < 0 { -lowest } else { ceiling(stretch, first) },
    parts * parts * parts,
    (size(limit.numerator) + most_shortfall * limit.denominator) * stretch.denominator,
    limit.denominator,
  )
}

fn greatest(stretches: [Stretch]) -> Reading {
  require stretches.size > 0
  claim never panics
  claim can_be_compared(result.moment)

  // The beam really has this moment there, and has no greater one anywhere.
  claim any stretch in stretches { is_read_from(stretch, result) }
  claim every stretch in stretches { stays_within(stretch, result.moment) }

  var best = greatest_in(stretches[0])
  for i, stretch in stretches {
    invariant every j in 0..i { stays_within(stretches[j], best.moment) }
    invariant can_be_compared(best.moment)

    rival = greatest_in(stretch)
    if rival.moment.is_larger_than(best.moment) {
      best = rival
    } else {
      proof raise_limit(stretch, rival.moment, best.moment)
    }
  }

  best
}

// A stretch sags most at its crest, and arches most at one of its ends.
fn greatest_in(stretch: Stretch) -> Reading {
  claim is_read_from(stretch, result) and stays_within(stretch, result.moment)
  claim can_be_compared(result.moment)

  var at = crest_of(stretch)
  if stretch.moment.at(stretch.start()).abs() > stretch.moment.at(at).abs() { at = stretch.start() }
  if stretch.moment.at(stretch.end()).abs() > stretch.moment.at(at).abs() { at = stretch.end() }
  Reading { at, moment: stretch.moment_at(at) }
}

pub fn peaks_of(stretches: [Stretch]) -> List<Peak> {
  proved require are_joined(stretches)
  claim never panics
  claim are_peaks_of(result, stretches)

  top = greatest(stretches)
  limit = top.moment.abs()
  proof found_the_greatest(stretches, top, limit)
  if limit.numerator == 0 { [] } else { peaks_at(stretches, limit) }
}

fn peaks_at(stretches: [Stretch], limit: Fraction) -> List<Peak> {
  proved require are_joined(stretches) and limit.numerator > 0
  proved require every stretch in stretches { stays_within(stretch, limit) }
  proved require can_be_compared(limit)
  claim never panics
  claim are_peaks_at(result, stretches, limit)

  var peaks = List<Peak>()
  for i, stretch in stretches {
    invariant are_true_up_to(
      peaks,
      stretches,
      limit,
      if i == 0 { 0 } else { stretches[i - 1].end() },
    )
    invariant every j in 0..i { has_every_tie(peaks, stretches[j], limit) }
    invariant are_left_first(peaks, stretches)
    invariant if peaks.last() is some(last) { i > 0 and ends_in(last, stretches[i - 1]) }

    ties = ties_in(stretch, limit)
    spec earlier = peaks
    for k, tie in ties {
      invariant are_true_up_to(
        peaks,
        stretches,
        limit,
        if k == 0 { stretch.start() } else { ties[k - 1].to },
      )
      invariant every x: Microns {
        every sags: Bool {
          if is_listed(earlier, x, sags) or is_listed(ties[..k], x, sags) {
            is_listed(peaks, x, sags)
          }
        }
      }

      invariant are_left_first(peaks, stretches)
      invariant if k == 0 {
        peaks == earlier
      } else {
        peaks.last() is some(last)
          and last.to == ties[k - 1].to
          and last.moment == ties[k - 1].moment
      }

      prove if k == 0 and peaks.last() is some(last) and last.to == tie.from {
        gives(stretches[i - 1], tie.from, last.moment)
          and gives(stretches[i], tie.from, tie.moment)
          and are_sides(stretches, tie.from, last.moment, tie.moment)
      }

      add(edit peaks, tie, proof_only(stretches), proof_only(limit))
    }

    // Whatever was listed before still is, and so are this stretch's ties.
    prove every j in 0..=i { has_every_tie(peaks, stretches[j], limit) } by {
      if j < i {
        still_listed(earlier, peaks, stretches[j], limit)
      } else {
        still_listed(ties, peaks, stretch, limit)
      }
    }
  }

  peaks
}

// A tie that carries on from the last peak becomes part of it.
fn add(
  edit peaks: List<Peak>,
  tie: Peak,
  stretches: ProofOnly<[Stretch]>,
  limit: ProofOnly<Fraction>,
) {
  proved require are_true_up_to(peaks, stretches, limit, tie.from)
    and is_true(tie, stretches, limit)
  proved require are_left_first(peaks, stretches)
  proved require if peaks.last() is some(last)
      and last.to == tie.from
      and last.moment != tie.moment {
    are_sides(stretches, tie.from, last.moment, tie.moment)
  }

  claim are_true_up_to(peaks, stretches, limit, tie.to) and are_left_first(peaks, stretches)
  claim peaks.last() is some(last) and last.to == tie.to and last.moment == tie.moment
  claim every x: Microns {
    every sags: Bool {
      if is_listed(old peaks, x, sags)
          or (tie.from <= x <= tie.to and (tie.moment.numerator > 0) == sags) {
        is_listed(peaks, x, sags)
      }
    }
  }

  spec before = peaks
  if edit peaks.last() is some(last) and tie.from <= last.to + 1 and tie.moment == last.moment {
    last.to = tie.to
  } else {
    peaks.push(tie)
  }

  // No peak has shrunk, and the last one takes in the tie.
  prove every i, peak in before {
    peaks[i].from == peak.from and peak.to <= peaks[i].to and peaks[i].moment == peak.moment
  }
}

// Only a stretch's ends and its top can tie. The ties may touch, as those three can.
fn ties_in(stretch: Stretch, limit: Fraction) -> List<Peak> {
  proved require limit.numerator > 0 and stays_within(stretch, limit)
  proved require can_be_compared(limit)
  claim never panics
  claim every tie in result { is_tie_in(stretch, tie, limit) }
  claim every k in 1..result.size { result[k - 1].to <= result[k].from }
  claim every k in 1..result.size {
    result[k - 1].to < result[k].from or result[k - 1].moment == result[k].moment
  }

  claim has_every_tie(result, stretch, limit)

  (first, last) = top_of(stretch)
  places = [(stretch.start(), stretch.start()), (first, last), (stretch.end(), stretch.end())]
  var ties = List<Peak>()
  for k, (from, to) in places {
    invariant every tie in ties {
      is_tie_in(stretch, tie, limit) and k > 0 and tie.to <= places[k - 1].1
    }

    invariant every tie in ties {
      (tie.moment.numerator > 0) == sags_at(stretch, tie.to, limit)
        and (tie.moment.numerator > 0) == sags_at(stretch, tie.from, limit)
    }

    invariant every j in 0..k { has_place(ties, stretch, places[j].0, places[j].1, limit) }

    if tie_at(stretch, from, to, limit, is_crest: from == first) is some(tie) { ties.push(tie) }
  }

  proof nowhere_else_ties(ties, stretch, first, last, limit)
  ties
}

fn tie_at(
  stretch: Stretch,
  from: Microns,
  to: Microns,
  limit: Fraction,
  is_crest: Bool = false,
) -> Peak? {
  proved require is_crest == (from == crest_of(stretch))
  proved require limit.numerator > 0 and stays_within(stretch, limit)
  proved require stretch.start() <= from <= to <= stretch.end()
  proved require every x in from..=to { stretch.moment.value(x) == stretch.moment.value(from) }
  proved require can_be_compared(limit)
  claim never panics
  claim if result is some(tie) {
    is_tie_at(tie, stretch, from, to, limit) and is_tie_in(stretch, tie, limit)
  } else {
    not counts_as_tie(stretch, from, limit)
  }

  moment = stretch.moment_at(from)
  if not limit.is_larger_than(moment) {
    numerator = if moment.numerator < 0 { -limit.numerator } else { limit.numerator }
    return Peak { from, to, moment: Fraction { ..limit, numerator } }
  }

  // A crest can tie although the micrometers on both sides of it fall short.
  if not is_crest { return none }
  most = ceiling_at(stretch, from)
  if most.numerator < 0 or limit.is_larger_than(most) { return none }
  Peak { from, to, moment: limit }
}

pub type Side = left | right

// The peak is one place, and the moment jumps there from one of these stretches to the other.
spec fn is_at_jump(peak: Peak, before: Stretch, after: Stretch) -> Bool {
  peak.to - peak.from < microns_per_cm
    and peak.from <= after.start() <= peak.to
    and drop_between(before, after) != 0
}

// This has the sign of the moment's drop from left to right.
spec fn drop_between(before: Stretch, after: Stretch) -> Int {
  before.moment.value(after.start()) * after.denominator
    - after.moment.value(after.start()) * before.denominator
}

// A sagging peak is on the higher side of its jump, and an arching one is on the lower.
spec fn is_on_side(peak: Peak, side: Side, before: Stretch, after: Stretch) -> Bool {
  lead = if side == :left { drop_between(before, after) } else { -drop_between(before, after) }
  is_at_jump(peak, before, after) and if peak.moment.numerator > 0 { lead > 0 } else { lead < 0 }
}

// Only a peak at a jump inside the beam has a side. A level one is a centimeter long at least.
pub fn Peak.side(self, stretches: [Stretch]) -> Side? {
  claim never panics
  claim if result is some(side) {
    any i in 1..stretches.size { is_on_side(self, side, stretches[i - 1], stretches[i]) }
  } else {
    every i in 1..stretches.size { not is_at_jump(self, stretches[i - 1], stretches[i]) }
  }

  if @to - @from >= microns_per_cm { return none }
  for i in 1..stretches.size {
    x = stretches[i].start()
    if x < @from or @to < x { continue }
    (left, right) = (stretches[i - 1].moment_at(x), stretches[i].moment_at(x))
    if left.equals(right) { continue }
    return if left.is_above(right) == (@moment.numerator > 0) { :left } else { :right }
  }

  none
}
