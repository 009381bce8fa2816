// Shows that a stretch's polynomial is the sum of the forces' effects. No force is inside the
// stretch, so each is passed or still to come, except for at most one ramp overhead.
part of stretch

spec fn read_off(effect: Effect, formula: Cubic, x: Int) -> Int {
  opaque
  if effect.is_moment() { formula.value(x) } else { formula.gradient(x) }
}

// The effect of forces that are all passed, from their total and their moment about the left end.
spec fn of_resultant(effect: Effect, force: Int, moment: Int, x: Int) -> Int {
  k = microns_per_cm
  if effect.is_moment() { k * k * (force * x - k * moment) } else { k * k * k * force }
}

spec fn if_passed(at: Int, from: Int, amount: Int) -> Int {
  if at <= from { amount } else { 0 }
}

spec fn loads_force(loads: [PointLoad], from: Int) -> Int {
  loads.sum(load => if_passed(load.at, from, load.force))
}

spec fn loads_moment(loads: [PointLoad], from: Int) -> Int {
  loads.sum(load => if_passed(load.at, from, load.force * load.at))
}

spec fn couples_moment(couples: [Couple], from: Int) -> Int {
  couples.sum(couple => if_passed(couple.at, from, 100 * couple.torque))
}

// These two are times the reactions' denominator. A wall at the left is always passed, and one at
// the right never is.
spec fn supports_force(beam: Beam, reactions: Reactions, from: Int) -> Int {
  if_passed(beam.a, from, reactions.a)
    + if_passed(beam.b, from, reactions.b)
    + if beam.holding == :wall_at_left { reactions.wall } else { 0 }
}

spec fn supports_moment(beam: Beam, reactions: Reactions, from: Int) -> Int {
  if_passed(beam.a, from, reactions.a) * beam.a
    + if_passed(beam.b, from, reactions.b) * beam.b
    + if beam.holding == :wall_at_left { reactions.wall_moment } else { 0 }
}

// These two are in sixths.
spec fn ramps_force(ramps: [Ramp], from: Int) -> Int {
  ramps.sum(ramp => if_passed(ramp.right.at, from, ramp_weight(ramp)))
}

spec fn ramps_moment(ramps: [Ramp], from: Int) -> Int {
  ramps.sum(ramp => if_passed(ramp.right.at, from, ramp_moment(ramp, 0)))
}

// The line is six spans times the moment of the supports, loads, ramps and couples that are
// passed at `from`.
spec fn is_of_passed(
  line: Cubic,
  beam: Beam,
  from: Int,
  loads: [PointLoad],
  ramps: [Ramp],
  couples: [Couple],
) -> Bool {
  reactions = Reactions.of(beam)
  force = 6 * loads_force(loads, from) + ramps_force(ramps, from)
  moment =
    6 * loads_moment(loads, from) + ramps_moment(ramps, from) - 6 * couples_moment(couples, from)
  line.square == 0
    and line.cube == 0
    and line.linear == supports_force(beam, reactions, from) - beam.span() * force
    and line.constant == beam.span() * moment - supports_moment(beam, reactions, from)
}

// Each reaction counts for 16 times `most_moment`, and each load, ramp or couple for one.
spec fn is_within_moments(line: Cubic, count: Int) -> Bool {
  most = count * most_moment
  -most <= line.linear <= most and -most * max_length <= line.constant <= most * max_length
}

// This only repeats what `moment_under` builds. `ramp_overhead` shows that it's right.
spec fn is_under(formula: Cubic, ramp: Ramp) -> Bool {
  start = ramp.left.at
  square = -3 * ramp.width() * ramp.left.intensity
  formula.cube == ramp.left.intensity - ramp.right.intensity
    and formula.square == square - 3 * formula.cube * start
    and formula.linear == (3 * formula.cube * start - 2 * square) * start
    and formula.constant == (square - formula.cube * start) * start * start
}

// The section is in the stretch. If it's at an end, the effect isn't on the neighbor's side.
spec fn Stretch.holds(self, effect: Effect, x: Int) -> Bool {
  if effect.is_before() { @start() < x <= @end() } else { @start() <= x < @end() }
}

proof fn all_loads(stretch: Stretch, effect: Effect, x: Int, loads: [PointLoad]) {
  require stretch.holds(effect, x)
  require every load in loads { not (stretch.from < load.at < stretch.to) }
  claim of_loads(effect, loads, x)
    == of_resultant(effect, loads_force(loads, stretch.from), loads_moment(loads, stretch.from), x)

  if loads.last() is some(last) { all_loads(stretch, effect, x, loads[..loads.size - 1]) }
}

proof fn all_couples(stretch: Stretch, effect: Effect, x: Int, couples: [Couple]) {
  require stretch.holds(effect, x)
  require every couple in couples { not (stretch.from < couple.at < stretch.to) }
  claim of_couples(effect, couples, x)
    == of_resultant(effect, 0, -couples_moment(couples, stretch.from), x)

  if couples.size > 0 { all_couples(stretch, effect, x, couples[..couples.size - 1]) }
}

proof fn all_supports(beam: Beam, stretch: Stretch, effect: Effect, x: Int, reactions: Reactions) {
  require stretch.holds(effect, x), is_unbroken(beam, stretch.from, stretch.to)
  require reactions.come_from_supports(beam)
  claim of_reactions(effect, beam, reactions, x) == of_resultant(
    effect,
    supports_force(beam, reactions, stretch.from),
    supports_moment(beam, reactions, stretch.from),
    x,
  )
}

proof fn ramp_to_come(effect: Effect, x: Int, ramp: Ramp, denominator: Int) {
  require x <= ramp.left.at * microns_per_cm
  claim of_ramp(effect, ramp, x).is_worth(0, denominator)
}

proof fn passed_ramp(effect: Effect, x: Int, ramp: Ramp) {
  require ramp.left.at <= ramp.right.at, ramp.right.at * microns_per_cm <= x
  claim of_ramp(effect, ramp, x)
    .is_worth(of_resultant(effect, ramp_weight(ramp), ramp_moment(ramp, 0), x), 6)
}

proof fn ramp_overhead(effect: Effect, x: Int, ramp: Ramp, under: Cubic) {
  require is_under(under, ramp)
  require ramp.left.at * microns_per_cm <= x <= ramp.right.at * microns_per_cm
  claim of_ramp(effect, ramp, x).is_worth(-read_off(effect, under, x), 6 * ramp.width())

  // The algebra is far shorter in the distance into the ramp.
  k = microns_per_cm
  u = x - ramp.left.at * k
  square = -3 * ramp.width() * ramp.left.intensity
  prove under.value(x) == (square * k + under.cube * u) * u * u
  prove under.gradient(x) == (2 * square * k + 3 * under.cube * u) * u * k
}

spec fn of_passed_ramps(effect: Effect, ramps: [Ramp], from: Int, x: Int) -> Int {
  of_resultant(effect, ramps_force(ramps, from), ramps_moment(ramps, from), x)
}

spec fn Stretch.is_clear_of(self, ramp: Ramp) -> Bool {
  ramp.left.at <= ramp.right.at and (ramp.right.at <= @from or @to <= ramp.left.at)
}

// The ramp at the index `overhead`, if there is one, has an effect of `share` over six times
// `width`.
proof fn all_ramps(
  stretch: Stretch,
  effect: Effect,
  x: Int,
  ramps: [Ramp],
  overhead: Int,
  share: Int,
  width: Int,
) {
  require stretch.holds(effect, x), overhead >= 0
  require every i, ramp in ramps { i == overhead or stretch.is_clear_of(ramp) }
  require overhead >= ramps.size or of_ramp(effect, ramps[overhead], x).is_worth(share, 6 * width)
  require overhead >= ramps.size or stretch.from < ramps[overhead].right.at
  claim of_ramps(effect, ramps, x).is_worth(
    of_passed_ramps(effect, ramps, stretch.from, x) * width
      + if overhead < ramps.size { share } else { 0 },
    6 * width,
  )

  if ramps.last() is some(last) {
    earlier = ramps[..ramps.size - 1]
    all_ramps(stretch, effect, x, earlier, overhead, share, width)
    so_far = of_passed_ramps(effect, earlier, stretch.from, x) * width
      + if overhead < earlier.size { share } else { 0 }
    whole = of_resultant(effect, ramp_weight(last), ramp_moment(last, 0), x)
    prove of_passed_ramps(effect, ramps, stretch.from, x)
      == of_passed_ramps(effect, earlier, stretch.from, x)
        + if_passed(last.right.at, stretch.from, whole)
    if earlier.size == overhead {
      adding(of_ramps(effect, earlier, x), of_ramp(effect, last, x), so_far, share, 6 * width)
    } else {
      if last.right.at <= stretch.from {
        passed_ramp(effect, x, last)
        scaling(of_ramp(effect, last, x), whole, 6, width)
        adding(
          of_ramps(effect, earlier, x),
          of_ramp(effect, last, x),
          so_far,
          whole * width,
          6 * width,
        )
      } else {
        ramp_to_come(effect, x, last, 6 * width)
        adding(of_ramps(effect, earlier, x), of_ramp(effect, last, x), so_far, 0, 6 * width)
      }
    }
  }
}

proof fn all_passed(beam: Beam, stretch: Stretch, effect: Effect, x: Int, passed: Cubic) {
  require stretch.holds(effect, x), is_unbroken(beam, stretch.from, stretch.to)
  require is_of_passed(passed, beam, stretch.from, beam.loads, beam.ramps(), beam.couples)

  spec reactions = Reactions.of(beam)
  spec loads = of_loads(effect, beam.loads, x) + of_couples(effect, beam.couples, x)
  claim read_off(effect, passed, x)
    == of_reactions(effect, beam, reactions, x)
      - beam.span() * (6 * loads + of_passed_ramps(effect, beam.ramps(), stretch.from, x))

  all_supports(beam, stretch, effect, x, reactions)
  all_loads(stretch, effect, x, beam.loads)
  all_couples(stretch, effect, x, beam.couples)
  from = stretch.from
  force = 6 * loads_force(beam.loads, from) + ramps_force(beam.ramps(), from)
  moment = 6 * loads_moment(beam.loads, from)
    + ramps_moment(beam.ramps(), from)
    - 6 * couples_moment(beam.couples, from)
  prove 6 * loads + of_passed_ramps(effect, beam.ramps(), from, x)
    == of_resultant(effect, force, moment, x)
  reading_a_line(
    effect,
    x,
    passed,
    supports_force(beam, reactions, from),
    supports_moment(beam, reactions, from),
    beam.span(),
    force,
    moment,
  )
}

proof fn reading_a_line(
  effect: Effect,
  x: Int,
  line: Cubic,
  held: Int,
  held_moment: Int,
  span: Int,
  force: Int,
  moment: Int,
) {
  require line.square == 0, line.cube == 0
  require line.linear == held - span * force, line.constant == span * moment - held_moment
  claim read_off(effect, line, x)
    == of_resultant(effect, held, held_moment, x) - span * of_resultant(effect, force, moment, x)
}

proof fn all_forces(
  beam: Beam,
  stretch: Stretch,
  effect: Effect,
  x: Int,
  passed: Cubic,
  share: Int,
  width: Int,
) {
  require stretch.holds(effect, x), is_unbroken(beam, stretch.from, stretch.to)
  require is_of_passed(passed, beam, stretch.from, beam.loads, beam.ramps(), beam.couples)

  spec spread = of_passed_ramps(effect, beam.ramps(), stretch.from, x) * width + share

  require of_ramps(effect, beam.ramps(), x).is_worth(spread, 6 * width)

  claim effect_at(beam, effect, x)
    .is_worth(read_off(effect, passed, x) * width - share * beam.span(), 6 * beam.span() * width)

  all_passed(beam, stretch, effect, x, passed)
  over_one_denominator(
    of_reactions(effect, beam, Reactions.of(beam), x),
    of_loads(effect, beam.loads, x) + of_couples(effect, beam.couples, x),
    of_ramps(effect, beam.ramps(), x),
    spread,
    beam.span(),
    width,
  )
}

proof fn open_section(beam: Beam, stretch: Stretch, effect: Effect, x: Int) {
  require is_unbroken(beam, stretch.from, stretch.to)
  require every ramp in beam.ramps() { stretch.is_clear_of(ramp) }
  require is_of_passed(stretch.moment, beam, stretch.from, beam.loads, beam.ramps(), beam.couples)
  require stretch.denominator == 6 * beam.span()
  claim stretch.gives(beam, effect, x)

  if stretch.holds(effect, x) {
    all_ramps(stretch, effect, x, beam.ramps(), beam.ramps().size, 0, 1)
    all_forces(beam, stretch, effect, x, stretch.moment, 0, 1)
  }
}

spec fn Stretch.gives(self, beam: Beam, effect: Effect, x: Int) -> Bool {
  not @holds(effect, x)
    or effect_at(beam, effect, x).is_worth(read_off(effect, @moment, x), @denominator)
}

proof fn four_effects(beam: Beam, stretch: Stretch) {
  require every effect: Effect {
    every x: Microns { stretch.gives(beam, effect, x) }
  }

  claim stretch.is_true_to(beam)

  prove every x in stretch.start()..=stretch.end() { stretch.is_true_at(beam, x) } by {
    prove stretch.gives(beam, :moment_before, x) and stretch.gives(beam, :moment_after, x)
    prove stretch.gives(beam, :shear_before, x) and stretch.gives(beam, :shear_after, x)
  }
}

proof fn true_in_the_open(beam: Beam, stretch: Stretch) {
  require is_unbroken(beam, stretch.from, stretch.to)
  require every ramp in beam.ramps() {
    not (ramp.left.at <= stretch.from and stretch.to <= ramp.right.at)
  }

  require is_of_passed(stretch.moment, beam, stretch.from, beam.loads, beam.ramps(), beam.couples)
  require stretch.denominator == 6 * beam.span()
  claim stretch.is_true_to(beam)

  prove every effect: Effect {
    every x: Microns { stretch.gives(beam, effect, x) }
  } by {
    open_section(beam, stretch, effect, x)
  }

  four_effects(beam, stretch)
}

spec fn is_mix(mix: Cubic, first: Cubic, m: Int, second: Cubic, n: Int) -> Bool {
  mix.constant == first.constant * m + second.constant * n
    and mix.linear == first.linear * m + second.linear * n
    and mix.square == first.square * m + second.square * n
    and mix.cube == first.cube * m + second.cube * n
}

proof fn reading_a_mix(
  effect: Effect,
  x: Int,
  mix: Cubic,
  first: Cubic,
  m: Int,
  second: Cubic,
  n: Int,
) {
  require is_mix(mix, first, m, second, n)
  claim read_off(effect, mix, x) == read_off(effect, first, x) * m + read_off(effect, second, x) * n
}

proof fn only_one_overhead(beam: Beam, stretch: Stretch, overhead: Int) {
  require 0 <= overhead < beam.ramps().size
  require beam.ramps()[overhead].left.at <= stretch.from,
    stretch.to <= beam.ramps()[overhead].right.at
  claim every i, ramp in beam.ramps() { i == overhead or stretch.is_clear_of(ramp) }
}

proof fn true_under_a_ramp(beam: Beam, stretch: Stretch, passed: Cubic, ramp: Ramp, under: Cubic) {
  require is_unbroken(beam, stretch.from, stretch.to)
  require beam.ramps().has(ramp), ramp.left.at <= stretch.from, stretch.to <= ramp.right.at
  require is_of_passed(passed, beam, stretch.from, beam.loads, beam.ramps(), beam.couples),
    is_under(under, ramp)
  require is_mix(stretch.moment, passed, ramp.width(), under, beam.span())
  require stretch.denominator == 6 * beam.span() * ramp.width()
  claim stretch.is_true_to(beam)

  overhead = beam.ramps().find(ramp) else 0
  only_one_overhead(beam, stretch, overhead)
  prove every effect: Effect {
    every x: Microns { stretch.gives(beam, effect, x) }
  } by {
    if stretch.holds(effect, x) {
      share = -read_off(effect, under, x)
      ramp_overhead(effect, x, ramp, under)
      all_ramps(stretch, effect, x, beam.ramps(), overhead, share, ramp.width())
      all_forces(beam, stretch, effect, x, passed, share, ramp.width())
      reading_a_mix(effect, x, stretch.moment, passed, ramp.width(), under, beam.span())
    }
  }

  four_effects(beam, stretch)
}

proof fn no_sharper_than_the_heaviest(ramp: Ramp, x: Int, span: Int) {
  require ramp.left.at <= x <= ramp.right.at, span > 0
  claim height_times_width(ramp, x) * span <= max_intensity * ramp.width() * span
}
