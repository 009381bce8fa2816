// Finds the greatest bending moment from the formulas, and every place where it's reached.
import ./crest { crest_of }
import ./cubic { Cubic, Microns }
import ./fraction { Fraction }
import ./stretch { Stretch }

pub data Reading { at: Microns, moment: Fraction }

// A peak is one point, unless the moment stays level there.
pub data Peak { from: Microns, to: Microns, moment: Fraction }

spec fn size(number: Int) -> Int { number.abs() }

// Whether the moment, sagging or arching, is within `limit` at every micrometer of the stretch.
spec fn stays_within(stretch: Stretch, limit: Fraction) -> Bool {
  every x in stretch.start()..=stretch.end() {
    size(stretch.moment.value(x)) * limit.denominator <= size(limit.numerator) * stretch.denominator
  }
}

// The reading is what the stretch's formula gives at one of its ends, or at its crest.
spec fn is_read_from(stretch: Stretch, reading: Reading) -> Bool {
  stretch.start() <= reading.at <= stretch.end()
    and (reading.at == stretch.start()
      or reading.at == crest_of(stretch)
      or reading.at == stretch.end())
    and reading.moment.numerator == stretch.moment.value(reading.at)
    and reading.moment.denominator == stretch.denominator
}

spec fn is_a_peak(stretches: [Stretch], at: Microns, moment: Fraction) -> Bool {
  (any stretch in stretches { is_read_from(stretch, Reading { at, moment }) })
    and every stretch in stretches { stays_within(stretch, moment) }
}

// Each peak begins at a place that really has its moment, and nowhere has a greater one.
pub spec fn are_peaks_of(peaks: [Peak], stretches: [Stretch]) -> Bool {
  (every peak in peaks { is_a_peak(stretches, peak.from, peak.moment) })
    and (peaks.size > 0
      or every stretch in stretches { stays_within(stretch, Fraction { numerator: 0 }) })
}

fn greatest(stretches: [Stretch]) -> Reading {
  require stretches.size > 0

  // The beam really has this moment there, and has no greater one anywhere.
  claim any stretch in stretches { is_read_from(stretch, result) }
  claim every stretch in stretches { stays_within(stretch, result.moment) }

  var best = greatest_in(stretches[0])
  for i, stretch in stretches {
    invariant every j in 0..i { stays_within(stretches[j], best.moment) }

    rival = greatest_in(stretch)
    if rival.moment.is_larger_than(best.moment) {
      best = rival
    } else {
      proof raise_limit(stretch, rival.moment, best.moment)
    }
  }

  best
}

// A stretch sags most at its crest, and arches most at one of its ends.
fn greatest_in(stretch: Stretch) -> Reading {
  claim is_read_from(stretch, result) and stays_within(stretch, result.moment)

  var at = crest_of(stretch)
  if stretch.moment.at(stretch.start()).abs() > stretch.moment.at(at).abs() { at = stretch.start() }
  if stretch.moment.at(stretch.end()).abs() > stretch.moment.at(at).abs() { at = stretch.end() }
  reading = Reading { at, moment: stretch.moment_at(at) }
  proof same_denominator(stretch, reading.moment)
  reading
}

// Lists the places that share the greatest moment, from the left. An unbent beam has none.
pub fn peaks_of(stretches: [Stretch]) -> List<Peak> {
  claim are_peaks_of(result, stretches)

  top = greatest(stretches)
  limit = top.moment
  var peaks = List<Peak>()
  if limit.numerator == 0 { return peaks }

  for i, stretch in stretches {
    invariant peaks.size > 0 or every j in 0..i { not is_read_from(stretches[j], top) }

    places = [stretch.start(), crest_of(stretch), stretch.end()]
    for k, at in places {
      invariant every peak in peaks { is_a_peak(stretches, peak.from, peak.moment) }
      invariant peaks.size > 0
        or not is_read_from(stretch, top)
        or every j in 0..k { places[j] != top.at }

      moment = stretch.moment_at(at)
      if limit.is_larger_than(moment) { continue }
      prove every other in stretches { stays_within(other, moment) } by {
        raise_limit(other, limit, moment)
      }

      if edit peaks.last() is some(last) and (last.to == at or stretch.shear() == Cubic {}) {
        last.to = at
      } else {
        peaks.push(Peak { from: at, to: at, moment })
      }
    }
  }

  peaks
}

proof fn same_denominator(stretch: Stretch, limit: Fraction) {
  require limit.denominator == stretch.denominator
  require every x in stretch.start()..=stretch.end() {
    size(stretch.moment.value(x)) <= size(limit.numerator)
  }

  claim stays_within(stretch, limit)
}

proof fn raise_limit(stretch: Stretch, low: Fraction, high: Fraction) {
  require stays_within(stretch, low)
  require size(low.numerator) * high.denominator <= size(high.numerator) * low.denominator
  claim stays_within(stretch, high)
}
