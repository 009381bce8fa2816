part of section

pub proof fn over_one_denominator(
  supports: Int,
  loads: Int,
  ramps: Ratio,
  spread: Int,
  span: Int,
  width: Int,
) {
  require span > 0, ramps.is_worth(spread, 6 * width)
  claim Ratio { numerator: supports, denominator: 6 * span }.minus(
    Ratio { numerator: loads }.plus(ramps)
  ).is_worth(supports * width - span * (6 * loads * width + spread), 6 * span * width)
}

proof fn left_end_is_free(beam: Beam, effect: Effect) {
  require effect.is_before()
  claim effect_at(beam, effect, 0).is_worth(0, 1)

  before_the_ramps(effect, beam.ramps())
  sum_bounds(beam.loads, load => load.force * of_a_newton(effect, load.at, 0), 0, 0)
  sum_bounds(
    beam.couples,
    couple => 100 * couple.torque * of_a_newton_cm(effect, couple.at, 0),
    0,
    0,
  )
}

proof fn before_the_ramps(effect: Effect, ramps: [Ramp]) {
  claim of_ramps(effect, ramps, 0).numerator == 0

  if ramps.size > 0 { before_the_ramps(effect, ramps[..ramps.size - 1]) }
}

// Six times the effect of loads that are all left of the section, given as the reactions' claims
// measure them.
spec fn of_totals(effect: Effect, twice_the_weight: Int, six_times_the_moment: Int) -> Int {
  trillion * if effect.is_moment() { -six_times_the_moment } else { 3 * twice_the_weight }
}

spec fn of_whole_ramps(effect: Effect, ramps: [Ramp], cm: Int) -> Int {
  of_totals(
    effect,
    ramps.sum(ramp => twice_the_area(ramp)),
    ramps.sum(ramp => simpson_moment(ramp, cm)),
  )
}

proof fn right_end_is_free(beam: Beam, effect: Effect) {
  require not effect.is_before()

  spec end = beam.length * microns_per_cm
  claim effect_at(beam, effect, end).is_worth(0, 1)

  past_the_loads(effect, beam.loads, beam.length)
  past_the_couples(effect, beam.couples, beam.length)
  past_the_ramps(effect, beam.ramps(), beam.length)
  reactions = Reactions.of(beam)
  supports = of_reactions(effect, beam, reactions, end)
  loads = of_loads(effect, beam.loads, end) + of_couples(effect, beam.couples, end)
  spread = of_whole_ramps(effect, beam.ramps(), beam.length)
  supports_balance(beam, reactions, effect)
  multiply_both_sides(of_all_loads(effect, beam), 6 * loads + spread, beam.span())
  over_one_denominator(supports, loads, of_ramps(effect, beam.ramps(), end), spread, beam.span(), 1)
  prove effect_at(beam, effect, end).is_worth(0, 6 * beam.span())
}

spec fn of_all_loads(effect: Effect, beam: Beam) -> Int {
  of_totals(effect, twice_the_weight(beam), six_times_the_moment(beam, beam.length))
}

proof fn supports_balance(beam: Beam, reactions: Reactions, effect: Effect) {
  require reactions.balance_forces(beam), reactions.balance_moments(beam)
  require reactions.come_from_supports(beam)
  require reactions.denominator == 6 * beam.span(), not effect.is_before()

  spec end = beam.length * microns_per_cm
  claim of_reactions(effect, beam, reactions, end) == beam.span() * of_all_loads(effect, beam)

  prove of_a_newton(:moment_after, beam.b, end) == trillion * (beam.length - beam.b)
}

proof fn past_the_loads(effect: Effect, loads: [PointLoad], cm: Int) {
  require not effect.is_before(), every load in loads { load.at <= cm }
  claim 6 * of_loads(effect, loads, cm * microns_per_cm) == of_totals(
    effect,
    loads.sum(load => 2 * load.force),
    loads.sum(load => 6 * load.force * (load.at - cm)),
  )

  if loads.size > 0 { past_the_loads(effect, loads[..loads.size - 1], cm) }
}

proof fn past_the_couples(effect: Effect, couples: [Couple], cm: Int) {
  require not effect.is_before(), every couple in couples { couple.at <= cm }
  claim 6 * of_couples(effect, couples, cm * microns_per_cm)
    == of_totals(effect, 0, -600 * couples.sum(couple => couple.torque))

  if couples.size > 0 { past_the_couples(effect, couples[..couples.size - 1], cm) }
}

proof fn past_the_ramps(effect: Effect, ramps: [Ramp], cm: Int) {
  require every ramp in ramps { ramp.left.at <= ramp.right.at <= cm }

  spec x = cm * microns_per_cm
  claim of_ramps(effect, ramps, x).is_worth(of_whole_ramps(effect, ramps, cm), 6)

  if ramps.last() is some(last) {
    earlier = ramps[..ramps.size - 1]
    past_the_ramps(effect, earlier, cm)
    past_a_ramp(effect, last, cm)
    share = of_totals(effect, twice_the_area(last), simpson_moment(last, cm))
    adding(
      of_ramps(effect, earlier, x),
      of_ramp(effect, last, x),
      of_whole_ramps(effect, earlier, cm),
      share,
      6,
    )
  }
}

proof fn past_a_ramp(effect: Effect, ramp: Ramp, cm: Int) {
  require ramp.left.at <= ramp.right.at <= cm
  claim of_ramp(effect, ramp, cm * microns_per_cm)
    .is_worth(of_totals(effect, twice_the_area(ramp), simpson_moment(ramp, cm)), 6)

  unfold of_ramp(effect, ramp, cm * microns_per_cm)
  cases effect
}

proof fn across_the_loads(loads: [PointLoad], x: Int) {
  claim of_loads(:moment_after, loads, x) == of_loads(:moment_before, loads, x)
  claim of_loads(:shear_after, loads, x)
    == of_loads(:shear_before, loads, x) + trillion * loads_at(loads, x)

  if loads.size > 0 { across_the_loads(loads[..loads.size - 1], x) }
}

proof fn across_the_ramps(before: Effect, after: Effect, ramps: [Ramp], x: Int) {
  require before.is_moment() == after.is_moment()
  claim of_ramps(before, ramps, x) == of_ramps(after, ramps, x)

  if ramps.last() is some(last) { across_the_ramps(before, after, ramps[..ramps.size - 1], x) }
}

// Across the section, the supports' effect grows by `held` and the loads' by `pressed`.
proof fn dropping(beam: Beam, before: Effect, after: Effect, x: Int, held: Int, pressed: Int) {
  spec reactions = Reactions.of(beam)

  require before.is_moment() == after.is_moment()
  require of_reactions(after, beam, reactions, x) == of_reactions(before, beam, reactions, x) + held
  require of_loads(after, beam.loads, x) + of_couples(after, beam.couples, x)
    == of_loads(before, beam.loads, x) + of_couples(before, beam.couples, x) + pressed

  claim effect_at(beam, before, x)
    .minus(effect_at(beam, after, x))
    .is_worth(pressed * reactions.denominator - held, reactions.denominator)

  across_the_ramps(before, after, beam.ramps(), x)
  differing(
    of_reactions(before, beam, reactions, x),
    of_loads(before, beam.loads, x) + of_couples(before, beam.couples, x),
    of_ramps(before, beam.ramps(), x),
    held,
    pressed,
    reactions.denominator,
  )
}

proof fn differing(
  supports: Int,
  loads: Int,
  ramps: Ratio,
  held: Int,
  pressed: Int,
  denominator: Int,
) {
  require denominator > 0

  spec before =
    Ratio { numerator: supports, denominator }.minus(Ratio { numerator: loads }.plus(ramps))
  spec after = Ratio { numerator: supports + held, denominator }.minus(
    Ratio { numerator: loads + pressed }.plus(ramps)
  )
  claim before.minus(after).is_worth(pressed * denominator - held, denominator)
}
