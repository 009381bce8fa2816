import ../editing/examples { corner, couple, load }
import ./model
import ./samples { AnyBeam, is_close }

test "things that share a position make one break" {
  beam = Beam {
    length: 800,
    a: 0,
    b: 600,
    loads: [load(600, 5), load(200, 5), load(200, 3)],
    corners: [corner(200, 1), corner(500, 1)],
  }

  ends = stretches_of(beam).map(stretch => (stretch.from, stretch.to))
  expect ends == [(0, 200), (200, 500), (500, 600), (600, 800)]
}

test "an even load gives the textbook's parabola" {
  beam = Beam { length: 400, a: 0, b: 400, corners: [corner(0, 3), corner(400, 3)] }
  [only] = stretches_of(beam) else panic("there should be one stretch")
  expect only.moment == Cubic { linear: 6000, square: -15 }.times(only.denominator)
}

test "the formulas agree with a plain model that cuts from the other side" (sample: AnyBeam) {
  beam = sample.beam()
  for stretch in stretches_of(beam) {
    for fifth in 1..5 {
      x = stretch.start() + (stretch.end() - stretch.start()) * fifth / 5
      cm = F64(x) / 1e4
      expect is_close(stretch.shear_at(x).to_float() / 1e12, model.shear(beam, cm), within: 1e-5)
      expect is_close(stretch.moment_at(x).to_float() / 1e12, model.moment(beam, cm), within: 1e-3)
    }
  }
}

// The moment that's left after passing the couples at a place, and any wall there.
fn past_couples(moment: Fraction, beam: Beam, cm: Int) -> Fraction {
  torque = beam.couples.filter(each => each.at == cm).sum(each => each.torque)
  reactions = Reactions.of(beam)
  wall = if cm == beam.position_of(:wall) { reactions.wall_moment / beam.span() } else { 0 }
  drop = i128(600 * torque + wall) * 1_000_000_000_000 * (moment.denominator / 6)
  Fraction { ..moment, numerator: moment.numerator - drop }
}

test "the moment drops by just the couples at each place, and is exactly zero beyond both ends" (
  sample: AnyBeam,
) {
  beam = sample.beam()
  var reached = past_couples(Fraction { numerator: 0, denominator: 6 }, beam, 0)
  for stretch in stretches_of(beam) {
    expect stretch.moment_at(stretch.start()).equals(reached)
    reached = past_couples(stretch.moment_at(stretch.end()), beam, stretch.to)
  }

  expect reached.numerator == 0
}

test "a stretch ends at each couple, even where they cancel" {
  couples: List<beam.Couple> = [couple(200, 5), couple(200, -5), couple(433, 0), couple(600, 1)]
  stretches = stretches_of(Beam { length: 600, a: 0, b: 600, couples })
  expect stretches.map(stretch => stretch.to) == [200, 433, 600]
}
