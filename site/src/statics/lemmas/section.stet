part of section

pub proof fn over_one_denominator(
  supports: Int,
  loads: Int,
  ramps: Ratio,
  spread: Int,
  span: Int,
  width: Int,
) {
  require span > 0, ramps.is_worth(spread, 6 * width)
  claim Ratio { numerator: supports, denominator: 6 * span }.minus(
    Ratio { numerator: loads }.plus(ramps)
  ).is_worth(supports * width - span * (6 * loads * width + spread), 6 * span * width)
}

proof fn left_end_is_free(beam: Beam, effect: Effect) {
  require effect.is_before()
  claim effect_at(beam, effect, 0).is_worth(0, 1)

  before_the_ramps(effect, beam.ramps())
  sum_bounds(beam.loads, load => load.force * of_a_newton(effect, load.at, 0), 0, 0)
}

proof fn before_the_ramps(effect: Effect, ramps: [Ramp]) {
  claim of_ramps(effect, ramps, 0).numerator == 0

  if ramps.size > 0 { before_the_ramps(effect, ramps[..ramps.size - 1]) }
}

// Six times the effect of loads that are all left of the section, given as the reactions' claims
// measure them.
spec fn of_totals(effect: Effect, twice_the_weight: Int, six_times_the_moment: Int) -> Int {
  trillion * if effect.is_moment() { -six_times_the_moment } else { 3 * twice_the_weight }
}

spec fn of_whole_ramps(effect: Effect, ramps: [Ramp], cm: Int) -> Int {
  of_totals(
    effect,
    ramps.sum(ramp => twice_the_area(ramp)),
    ramps.sum(ramp => simpson_moment(ramp, cm)),
  )
}

proof fn right_end_is_free(beam: Beam, effect: Effect) {
  require not effect.is_before()

  spec end = beam.length * microns_per_cm
  claim effect_at(beam, effect, end).is_worth(0, 1)

  past_the_loads(effect, beam.loads, beam.length)
  past_the_ramps(effect, beam.ramps(), beam.length)
  reactions = Reactions.of(beam)
  supports =
    reactions.a * of_a_newton(effect, beam.a, end) + reactions.b * of_a_newton(effect, beam.b, end)
  loads = beam.loads.sum(load => load.force * of_a_newton(effect, load.at, end))
  spread = of_whole_ramps(effect, beam.ramps(), beam.length)
  supports_balance(beam, reactions, effect)
  multiply_both_sides(of_all_loads(effect, beam), 6 * loads + spread, beam.span())
  over_one_denominator(supports, loads, of_ramps(effect, beam.ramps(), end), spread, beam.span(), 1)
  prove effect_at(beam, effect, end).is_worth(0, 6 * beam.span())
}

spec fn of_all_loads(effect: Effect, beam: Beam) -> Int {
  of_totals(effect, twice_the_weight(beam), six_times_the_moment(beam, beam.length))
}

proof fn supports_balance(beam: Beam, reactions: Reactions, effect: Effect) {
  require reactions.balance_forces(beam), reactions.balance_moments(beam)
  require reactions.denominator == 6 * beam.span(), not effect.is_before()

  spec end = beam.length * microns_per_cm
  claim reactions.a * of_a_newton(effect, beam.a, end)
      + reactions.b * of_a_newton(effect, beam.b, end)
    == beam.span() * of_all_loads(effect, beam)

  prove of_a_newton(:moment_after, beam.b, end) == trillion * (beam.length - beam.b)
}

proof fn past_the_loads(effect: Effect, loads: [PointLoad], cm: Int) {
  require not effect.is_before(), every load in loads { load.at <= cm }
  claim 6 * loads.sum(load => load.force * of_a_newton(effect, load.at, cm * microns_per_cm))
    == of_totals(
      effect,
      loads.sum(load => 2 * load.force),
      loads.sum(load => 6 * load.force * (load.at - cm)),
    )

  if loads.size > 0 { past_the_loads(effect, loads[..loads.size - 1], cm) }
}

proof fn past_the_ramps(effect: Effect, ramps: [Ramp], cm: Int) {
  require every ramp in ramps { ramp.left.at <= ramp.right.at <= cm }

  spec x = cm * microns_per_cm
  claim of_ramps(effect, ramps, x).is_worth(of_whole_ramps(effect, ramps, cm), 6)

  if ramps.last() is some(last) {
    earlier = ramps[..ramps.size - 1]
    past_the_ramps(effect, earlier, cm)
    past_a_ramp(effect, last, cm)
    share = of_totals(effect, twice_the_area(last), simpson_moment(last, cm))
    adding(
      of_ramps(effect, earlier, x),
      of_ramp(effect, last, x),
      of_whole_ramps(effect, earlier, cm),
      share,
      6,
    )
  }
}

proof fn past_a_ramp(effect: Effect, ramp: Ramp, cm: Int) {
  require ramp.left.at <= ramp.right.at <= cm
  claim of_ramp(effect, ramp, cm * microns_per_cm)
    .is_worth(of_totals(effect, twice_the_area(ramp), simpson_moment(ramp, cm)), 6)

  unfold of_ramp(effect, ramp, cm * microns_per_cm)
  cases effect
}
