// Cuts a beam into stretches, on each of which one formula gives the bending moment.
import ./beam {
  Beam, Couple, PointLoad, Position, Ramp, Support, cm_per_meter, max_intensity, max_length,
}
import ./cubic { Cubic, Microns, microns_per_cm }
import ./fraction { Fraction }
import ./reactions { Reactions, most_moment, ramp_moment, ramp_weight }
import ./ratio { Ratio, adding, scaling }
import ./section {
  Effect, effect_at, of_a_newton, of_a_newton_cm, of_couples, of_loads, of_ramp, of_ramps,
  of_reactions, over_one_denominator,
}

part lemmas/stretch

// Loose limits on any stretch's numbers. They show that comparing two moments fits in an i128.
const most_terms = Cubic {
  constant: 2_500_000_000_000_000_000,
  linear: 1_300_000_000_000_000,
  square: 12_000_000_000,
  cube: 1_000_000,
}

pub const most_denominator = 6 * max_length * max_length
pub const most_numerator: i128 = 5_200_000_000_000_000_000_000_000_000_000

pub const most_curvature = max_intensity * microns_per_cm / 2

// The sagging moment, in newton centimeters, is `moment` divided by `denominator`.
pub type Stretch {
  pub readonly from: Position,
  pub readonly to: Position,
  pub readonly moment: Cubic,
  pub readonly denominator: Int,
}
  claim @from < @to and @denominator > 0
  claim @denominator <= most_denominator and @moment.is_within(most_terms)
  // The spread load only presses down, so the moment never curves upward.
  claim @moment.curvature(@from * microns_per_cm) <= 0
  claim @moment.curvature(@to * microns_per_cm) <= 0
  // Nor does it curve more sharply than it would under the heaviest one.
  claim @moment.curvature(@from * microns_per_cm) >= -most_curvature * @denominator
  claim @moment.curvature(@to * microns_per_cm) >= -most_curvature * @denominator

pub fn Stretch.start(self) -> Microns { @from * microns_per_cm }
pub fn Stretch.end(self) -> Microns { @to * microns_per_cm }

// The shear force is the sum of the upward forces left of a cut, which is the moment's slope.
pub fn Stretch.shear(self) -> Cubic {
  claim every x: Microns { result.value(x) == @moment.gradient(x) }

  @moment.slope()
}

// These are in trillionths of a newton, and of a newton centimeter.
pub fn Stretch.shear_at(self, x: Microns) -> Fraction {
  claim -most_numerator <= result.numerator <= most_numerator
  claim result.numerator == @moment.gradient(x) and result.denominator == @denominator

  Fraction { numerator: @shear().at(x), denominator: @denominator }
}

pub fn Stretch.moment_at(self, x: Microns) -> Fraction {
  claim -most_numerator <= result.numerator <= most_numerator
  claim result.numerator == @moment.value(x) and result.denominator == @denominator

  Fraction { numerator: @moment.at(x), denominator: @denominator }
}

// The stretches begin at the left end, and each of the others begins where the last one ended.
pub spec fn are_joined(stretches: [Stretch]) -> Bool {
  stretches.size > 0
    and stretches[0].from == 0
    and every i in 1..stretches.size { stretches[i].from == stretches[i - 1].to }
}

// At every micrometer of the stretch, its formulas give what the loads and the reactions do.
pub spec fn Stretch.is_true_to(self, beam: Beam) -> Bool {
  opaque
  every x in @start()..=@end() { @is_true_at(beam, x) }
}

// At either end, the shear and the moment are those on the stretch's own side.
pub spec fn Stretch.is_true_at(self, beam: Beam, x: Int) -> Bool {
  (shear, moment) = (@moment.gradient(x), @moment.value(x))
  (x == @start() or effect_at(beam, :moment_before, x).is_worth(moment, @denominator))
    and (x == @end() or effect_at(beam, :moment_after, x).is_worth(moment, @denominator))
    and (x == @start() or effect_at(beam, :shear_before, x).is_worth(shear, @denominator))
    and (x == @end() or effect_at(beam, :shear_after, x).is_worth(shear, @denominator))
}

// The stretches cover the beam without gaps or overlaps. No support, point load, couple or corner
// is inside one, and their formulas are those of this beam's loads and reactions.
pub spec fn are_stretches_of(stretches: [Stretch], beam: Beam) -> Bool {
  are_joined(stretches)
    and stretches[stretches.size - 1].to == beam.length
    and (every stretch in stretches { is_unbroken(beam, stretch.from, stretch.to) })
    and every stretch in stretches { stretch.is_true_to(beam) }
}

pub fn stretches_of(beam: Beam) -> List<Stretch> {
  claim never panics
  claim terminates
  claim are_stretches_of(result, beam)

  var found = List<Stretch>()
  var from: Position = 0
  while from < beam.length {
    invariant if found.size == 0 {
      from == 0
    } else {
      are_joined(found) and found[found.size - 1].to == from
    }

    to = next_break(beam, from)
    found.push(Stretch.between(beam, from, to))
    from = to
  }

  found
}

spec fn is_unbroken(beam: Beam, from: Int, to: Int) -> Bool {
  to <= beam.length
    and not (from < beam.a < to)
    and not (from < beam.b < to)
    and every load in beam.loads { not (from < load.at < to) }
    and every corner in beam.corners { not (from < corner.at < to) }
    and every couple in beam.couples { not (from < couple.at < to) }
}

fn next_break(beam: Beam, from: Position) -> Position {
  proved require from < beam.length
  claim from < result and is_unbroken(beam, from, result)

  var to = if from < beam.a { beam.a } else if from < beam.b { beam.b } else { beam.length }
  for load in beam.loads {
    if from < load.at < to { to = load.at }
  }

  for corner in beam.corners {
    if from < corner.at < to { to = corner.at }
  }

  for couple in beam.couples {
    if from < couple.at < to { to = couple.at }
  }

  to
}

// This is the method of sections: the moment at a cut is that of everything to its left.
fn Stretch.between(beam: Beam, from: Position, to: Position) -> Stretch {
  proved require from < to and is_unbroken(beam, from, to)
  claim never panics
  claim result.from == from and result.to == to and result.is_true_to(beam)

  passed = moment_of_passed(beam, from)
  denominator = 6 * beam.span()
  overhead = beam.ramps().first_where(ramp => ramp.left.at <= from and to <= ramp.right.at) else {
    bare = Stretch { from, to, moment: passed, denominator }
    proof true_in_the_open(beam, bare)
    return bare
  }

  under = moment_under(overhead)
  moment = passed.times(overhead.width()).plus(under.times(beam.span()))

  // The outline is never below the beam, so the moment doesn't curve upward at either end.
  prove height_times_width(overhead, from) >= 0 and height_times_width(overhead, to) >= 0
  proof mul_nonnegative(-under.curvature(from * microns_per_cm), beam.span())
  proof mul_nonnegative(-under.curvature(to * microns_per_cm), beam.span())
  proof no_sharper_than_the_heaviest(overhead, from, beam.span())
  proof no_sharper_than_the_heaviest(overhead, to, beam.span())
  covered = Stretch { from, to, moment, denominator: denominator * overhead.width() }
  proof true_under_a_ramp(beam, covered, passed, overhead, under)
  covered
}

// The moment at x of all that lies wholly at or before `from`, times six spans.
fn moment_of_passed(beam: Beam, from: Position) -> Cubic {
  claim never panics
  claim result.square == 0 and result.cube == 0
  claim is_within_moments(result, 51)
  claim is_of_passed(result, beam, from, beam.loads, beam.ramps(), beam.couples)

  reactions = Reactions.of(beam)
  var moment = Cubic {}
  if beam.a <= from { moment = moment.plus(lever(reactions.a, beam.a)) }
  if beam.b <= from { moment = moment.plus(lever(reactions.b, beam.b)) }
  if beam.holding == :wall_at_left {
    moment = moment.plus(Cubic { constant: -reactions.wall_moment, linear: reactions.wall })
  }

  for i, load in beam.loads {
    invariant is_of_passed(moment, beam, from, beam.loads[..i], [], [])
    invariant is_within_moments(moment, 32 + i)

    if load.at <= from {
      moment = moment.plus(lever(-6 * beam.span() * load.force, load.at))
    }
  }

  ramps = beam.ramps()
  for i, ramp in ramps {
    invariant is_of_passed(moment, beam, from, beam.loads, ramps[..i], [])
    invariant is_within_moments(moment, 38 + i)

    if ramp.right.at <= from { moment = moment.plus(moment_beyond(ramp).times(beam.span())) }
  }

  for i, couple in beam.couples {
    invariant is_of_passed(moment, beam, from, beam.loads, ramps, beam.couples[..i])
    invariant is_within_moments(moment, 47 + i)

    if couple.at <= from {
      moment.constant -= 6 * beam.span() * cm_per_meter * couple.torque
    }
  }

  moment
}

// The moment at x of an upward force to its left.
fn lever(force: Int, at: Position) -> Cubic { Cubic { constant: -force * at, linear: force } }

// Six times the moment at x of a whole ramp to its left.
fn moment_beyond(ramp: Ramp) -> Cubic {
  Cubic { constant: ramp_moment(ramp, 0), linear: -ramp_weight(ramp) }
}

// At a distance u into a ramp that starts at w and rises by r over its width h, the moment is
// -(w u²/2 + r u³/6h). This is that times 6h, multiplied out with u = x - start.
fn moment_under(ramp: Ramp) -> Cubic {
  claim is_under(result, ramp)
  claim result.is_within(Cubic {
    constant: 16_000_000_000_000,
    linear: 18_000_000_000,
    square: 6_000_000,
    cube: 500,
  })

  // It curves by just the height of the outline, all the way along.
  claim every x: Position {
    result.curvature(x * microns_per_cm) == -3 * microns_per_cm * height_times_width(ramp, x)
  }

  start: Int = ramp.left.at
  square = -3 * ramp.width() * ramp.left.intensity
  cube = ramp.left.intensity - ramp.right.intensity
  Cubic {
    constant: (square - cube * start) * start * start,
    linear: (3 * cube * start - 2 * square) * start,
    square: square - 3 * cube * start,
    cube,
  }
}

spec fn height_times_width(ramp: Ramp, x: Int) -> Int {
  ramp.left.intensity * (ramp.right.at - x) + ramp.right.intensity * (x - ramp.left.at)
}
