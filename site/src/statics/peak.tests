import ../editing/examples { corner, load }
import ./beam { Beam, Corner, PointLoad }
import ./model
import ./samples { AnyBeam, is_close }
import ./stretch { stretches_of }

// Each peak's ends in micrometers, and its moment in kN·m.
fn peaks(beam: Beam) -> List<(Int, Int, Text)> {
  peaks_of(stretches_of(beam))
    .map(peak => (Int(peak.from), Int(peak.to), (peak.moment.to_float() / 1e17).to_fixed(6)))
}

test "a triangular load peaks at L/√3, with wL²/9√3" {
  beam = Beam { length: 600, a: 0, b: 600, corners: [corner(0, 0), corner(600, 12)] }
  expect peaks(beam) == [(3_464_102, 3_464_102, "27.712813")]
}

test "arching counts when it's greater than the sagging" {
  beam = Beam { length: 700, a: 0, b: 400, loads: [load(200, 20), load(700, 10)] }
  expect peaks(beam) == [(4_000_000, 4_000_000, "-30.000000")]
}

test "every place that ties is a peak, whichever way it bends" {
  beam = Beam { length: 600, a: 100, b: 500, loads: [load(0, 10), load(300, 20), load(600, 10)] }
  expect peaks(beam) == [
    (1_000_000, 1_000_000, "-10.000000"),
    (3_000_000, 3_000_000, "10.000000"),
    (5_000_000, 5_000_000, "-10.000000"),
  ]
}

// A carries 12 kN, so the shear is zero at 2/3 m, where the moment is 12²/36. At B, it's −4 × 1.
test "a crest that's between two micrometers ties with a support" {
  beam = Beam {
    length: 300,
    a: 0,
    b: 200,
    loads: [load(100, 1), load(300, 4)],
    corners: [corner(0, 18), corner(100, 18)],
  }

  expect peaks(beam) == [(666_667, 666_667, "4.000000"), (2_000_000, 2_000_000, "-4.000000")]
}

// This is that beam again, with its crest at n/d meters and a moment of 100n² N·m at both places.
test "a crest ties wherever it falls, and one newton either way breaks the tie" {
  for d in 3..=15 {
    for n in d / 2 + 1..d {
      tip = 100 * n * n
      for extra in -1..=1 {
        beam = Beam {
          length: 300,
          a: 0,
          b: 200,
          loads: [
            PointLoad { at: 100, force: 400 * n * d + tip - 300 * d * d },
            PointLoad { at: 300, force: tip + extra },
          ],
          corners: [0, 100].map(at => Corner { at, intensity: 2 * d * d }),
        }

        // The extra newton takes half a newton from A, which moves the crest a little.
        crest = (1_000_000 * (400 * n * d - extra) + 200 * d * d) / (400 * d * d)
        expected: List<Int> = match extra {
          -1 => [crest]
          0 => [crest, 2_000_000]
          else => [2_000_000]
        }

        expect peaks(beam).map(peak => peak.0) == expected
      }
    }
  }
}

// The push at 2 m leaves no moment there, so each triangle acts as on a beam of its own.
test "two triangles with the same wL² tie" {
  beam = Beam {
    length: 600,
    a: 0,
    b: 600,
    loads: [load(200, -10)],
    corners: [corner(0, 0), corner(200, 12), corner(200, 0), corner(600, 3)],
  }

  expect peaks(beam) == [(1_154_701, 1_154_701, "3.079201"), (4_309_401, 4_309_401, "3.079201")]
}

test "a level top is one peak, even across stretches" {
  beam = Beam { length: 600, a: 0, b: 600, loads: [load(200, 5), load(300, 0), load(400, 5)] }
  expect peaks(beam) == [(2_000_000, 4_000_000, "10.000000")]
}

// The 1 N load moves the crest half a micrometer, so that it's as near to the join as to 4,999,999.
test "a crest that's half a micrometer from a join is listed once" {
  beam = Beam {
    length: 1000,
    a: 0,
    b: 1000,
    loads: [PointLoad { at: 25, force: 1 }],
    corners: [corner(0, 50), corner(500, 50), corner(1000, 50)],
  }

  expect peaks(beam) == [(4_999_999, 5_000_000, "625.000125")]
  mirrored = Beam { ..beam, loads: [PointLoad { at: 975, force: 1 }] }
  expect peaks(mirrored) == [(5_000_000, 5_000_001, "625.000125")]
}

test "a beam that's only loaded over its supports has no peak" {
  expect peaks(Beam { length: 600, a: 100, b: 600, loads: [load(100, 5)] }).is_empty()
}

test "the heaviest and longest beam doesn't overflow" {
  beam = Beam {
    length: 2000,
    a: 0,
    b: 2000,
    loads: List.filled(6, load(1000, 100)),
    corners: [corner(0, 50), corner(2000, 50)],
  }

  expect peaks(beam) == [(10_000_000, 10_000_000, "5500.000000")]
  tipping = Beam { ..beam, b: 1300, loads: List.filled(6, load(2000, 100)) }
  expect peaks(tipping) == [(13_000_000, 13_000_000, "-5425.000000")]
}

test "the plain model reaches each peak, and never passes it" (sample: AnyBeam) {
  beam = sample.beam()
  stretches = stretches_of(beam)
  for peak in peaks_of(stretches) {
    for at in [peak.from, (peak.from + peak.to) / 2, peak.to] {
      moment = peak.moment.to_float() / 1e12
      expect model.sides(beam, F64(at) / 1e4).any(side => is_close(moment, side, within: 1e-3))
    }
  }

  limit = greatest(stretches).moment.abs().to_float() / 1e12
  for cm in 0..beam.length by 25 { expect model.moment(beam, F64(cm)).abs() <= limit + 1e-3 }
  for each in beam.couples {
    expect model.sides(beam, F64(each.at)).all(side => side.abs() <= limit + 1e-3)
  }
}

test "a symmetric beam's peaks are symmetric, to the micrometer" (sample: AnyBeam) {
  beam = sample.symmetric()
  end = beam.length * 10_000
  found = peaks(beam)
  expect found == found.reversed().map(((from, to, moment)) => (end - to, end - from, moment))
}

test "the plain model has each peak on the side that it's given, and only a jump has sides" (
  sample: AnyBeam,
) {
  beam = sample.beam()
  stretches = stretches_of(beam)
  for peak in peaks_of(stretches).filter(peak => peak.from == peak.to) {
    moment = peak.moment.to_float() / 1e12
    has_it =
      model.sides(beam, F64(peak.from) / 1e4).map(side => is_close(moment, side, within: 1e-3))
    expect peak.side(stretches) == match has_it {
      [true, false] => some(Side.left)
      [false, true] => some(Side.right)
      else => none
    }
  }
}
