// The forces with which the supports hold the beam, and a wall's moment.
import ./beam { Beam, PointLoad, Position, Ramp, Support, cm_per_meter, max_intensity, max_length }
import ./fraction { Fraction }

// No one load or ramp has a greater moment about a place on the beam, in sixths of a N·cm.
pub const most_moment = 6 * max_intensity * max_length * max_length

// A light support carries at most one part in this many of what the other does.
const light_ratio = 20

// The upward force at each support in newtons, and the wall's counterclockwise moment in newton
// centimeters. They're all times `denominator`.
pub data Reactions { a: Int = 0, b: Int = 0, wall: Int = 0, wall_moment: Int = 0, denominator: Int }
  where denominator > 0

// A support that isn't there gives nothing.
pub spec fn Reactions.come_from_supports(self, beam: Beam) -> Bool {
  if beam.holding == :pin_and_roller {
    @wall == 0 and @wall_moment == 0
  } else {
    @a == 0 and @b == 0
  }
}

pub spec fn Reactions.balance_forces(self, beam: Beam) -> Bool {
  2 * (@a + @b + @wall) == @denominator * twice_the_weight(beam)
}

// That's about any point on the beam or off it.
pub spec fn Reactions.balance_moments(self, beam: Beam) -> Bool {
  wall_at = if beam.holding == :wall_at_left { 0 } else { beam.length }
  every pivot: Int {
    6 * (@a * (beam.a - pivot) + @b * (beam.b - pivot) + @wall * (wall_at - pivot) + @wall_moment)
      == @denominator * six_times_the_moment(beam, pivot)
  }
}

// A support is flagged exactly when the loads would tip the beam off it, over the other one. A
// wall is flagged exactly when the loads would lift the beam.
pub spec fn Reactions.flag_pulling(self, beam: Beam) -> Bool {
  is_resting = beam.holding == :pin_and_roller
  @pulls_down(:a) == (is_resting and six_times_the_moment(beam, beam.b) > 0)
    and @pulls_down(:b) == (is_resting and six_times_the_moment(beam, beam.a) < 0)
    and @pulls_down(:wall) == (not is_resting and twice_the_weight(beam) < 0)
}

// Each support's force is in proportion to the loads' moment about the other one.
pub spec fn Reactions.mark_lightness(self, beam: Beam) -> Bool {
  is_resting = beam.holding == :pin_and_roller
  on_a = six_times_the_moment(beam, beam.b).abs()
  on_b = six_times_the_moment(beam, beam.a).abs()
  @is_light(:a) == (is_resting and on_b > 0 and 20 * on_a <= on_b)
    and @is_light(:b) == (is_resting and on_a > 0 and 20 * on_b <= on_a)
    and not @is_light(:wall)
}

// Each of two reactions is found by taking moments about the other support. A wall takes the loads'
// whole weight, and their whole moment about it.
pub fn Reactions.of(beam: Beam) -> Reactions {
  claim never panics
  claim result.denominator == 6 * beam.span()
  claim max(max(result.a.abs(), result.b.abs()), result.wall.abs()) <= 16 * most_moment
  claim result.wall_moment.abs() <= 16 * most_moment * max_length
  claim result.come_from_supports(beam)
  claim result.balance_forces(beam)
  claim result.balance_moments(beam)

  // The moments about the two supports differ by the weight times the span.
  proof moving_the_pivot(beam, beam.a)
  proof moving_the_pivot(beam, beam.b)
  denominator = 6 * beam.span()
  if beam.has_wall() {
    return Reactions {
      wall: load_weight(beam) * beam.span(),
      wall_moment: load_moment(beam, beam.position_of(:wall)) * beam.span(),
      denominator,
    }
  }

  Reactions { a: -load_moment(beam, beam.b), b: load_moment(beam, beam.a), denominator }
}

// The upward force at a support, in newtons.
pub fn Reactions.at(self, support: Support) -> Fraction {
  // The page reads the reactions through this, so it has to give the ones that balance.
  claim if support == :a { result.numerator * @denominator == @a * result.denominator }
  claim if support == :b { result.numerator * @denominator == @b * result.denominator }
  claim if support == :wall {
    result.numerator * @denominator == @wall * result.denominator
  }

  numerator = match support {
    :a => @a
    :b => @b
    :wall => @wall
  }

  Fraction { numerator, denominator: @denominator }
}

// The wall's counterclockwise moment, in newton centimeters.
pub fn Reactions.moment(self) -> Fraction {
  claim result.numerator * @denominator == @wall_moment * result.denominator

  Fraction { numerator: @wall_moment, denominator: @denominator }
}

pub fn Reactions.pulls_down(self, support: Support) -> Bool { @at(support).numerator < 0 }

pub proof fn flags_a_support_that_pulls(beam: Beam) { claim Reactions.of(beam).flag_pulling(beam) }

// This goes by size alone, so a light support may also pull down.
pub fn Reactions.is_light(self, support: Support) -> Bool {
  claim never panics

  (own, other) = match support {
    :a => (i128(@a), i128(@b))
    :b => (i128(@b), i128(@a))
    :wall => return false
  }

  other != 0 and light_ratio * own.abs() <= other.abs()
}

claim every reactions: Reactions { not (reactions.is_light(:a) and reactions.is_light(:b)) }

pub proof fn marks_a_light_support(beam: Beam) { claim Reactions.of(beam).mark_lightness(beam) }

// The loads' weight, in sixths of a newton.
fn load_weight(beam: Beam) -> Int {
  claim result == 3 * twice_the_weight(beam)
  claim never panics
  claim result.abs() * max_length <= 16 * most_moment

  beam.loads.sum(load => 6 * load.force) + beam.ramps().sum(ramp => ramp_weight(ramp))
}

// The loads' clockwise moment, in sixths of a newton centimeter.
fn load_moment(beam: Beam, pivot: Position) -> Int {
  claim result == six_times_the_moment(beam, pivot)
  claim never panics
  claim -16 * most_moment <= result <= 16 * most_moment

  // Neither sum overflows on its way.
  prove every count in 0..=beam.loads.size {
    beam.loads[..count].sum(load => 6 * load.force * (load.at - pivot)).abs() <= count * most_moment
  } by {
    sum_bounds(
      beam.loads[..count],
      load => 6 * load.force * (load.at - pivot),
      -most_moment,
      most_moment,
    )
  }

  prove every count in 0..=beam.ramps().size {
    beam.ramps()[..count].sum(ramp => ramp_moment(ramp, pivot)).abs() <= count * most_moment
  } by {
    sum_bounds(beam.ramps()[..count], ramp => ramp_moment(ramp, pivot), -most_moment, most_moment)
  }

  beam.loads.sum(load => 6 * load.force * (load.at - pivot))
    + beam.ramps().sum(ramp => ramp_moment(ramp, pivot))
    - 6 * cm_per_meter * beam.couples.sum(couple => couple.torque)
}

// A ramp's weight, in sixths of a newton.
pub fn ramp_weight(ramp: Ramp) -> Int {
  3 * ramp.width() * (ramp.left.intensity + ramp.right.intensity)
}

// A ramp is two triangles, each of which acts a third of the way along from its tall side.
pub fn ramp_moment(ramp: Ramp, pivot: Position) -> Int {
  claim result == simpson_moment(ramp, pivot)
  claim -most_moment <= result <= most_moment

  (near, far) = (ramp.left.at - pivot, ramp.right.at - pivot)
  ramp.width() * (ramp.left.intensity * (2 * near + far) + ramp.right.intensity * (near + 2 * far))
}

// The claims measure the loads in their own way, and don't share the code's triangles.
pub spec fn twice_the_weight(beam: Beam) -> Int {
  beam.loads.sum(load => 2 * load.force) + beam.ramps().sum(ramp => twice_the_area(ramp))
}

pub spec fn twice_the_area(ramp: Ramp) -> Int {
  (ramp.right.at - ramp.left.at) * (ramp.left.intensity + ramp.right.intensity)
}

// It's counted clockwise. A couple has the same moment about every point.
pub spec fn six_times_the_moment(beam: Beam, pivot: Int) -> Int {
  beam.loads.sum(load => 6 * load.force * (load.at - pivot))
    + beam.ramps().sum(ramp => simpson_moment(ramp, pivot))
    - 600 * beam.couples.sum(couple => couple.torque)
}

// Simpson's rule is exact here, since intensity times lever arm is a quadratic.
pub spec fn simpson_moment(ramp: Ramp, pivot: Int) -> Int {
  (left, right) = (ramp.left, ramp.right)
  (right.at - left.at) * (
    left.intensity * (left.at - pivot)
      + (left.intensity + right.intensity) * (left.at + right.at - 2 * pivot)
      + right.intensity * (right.at - pivot)
  )
}

// Moving the pivot changes the moment by the weight times the distance moved.
proof fn moving_the_pivot(beam: Beam, pivot: Int) {
  claim six_times_the_moment(beam, pivot)
    == six_times_the_moment(beam, 0) - 3 * pivot * twice_the_weight(beam)

  moving_under_loads(beam.loads, pivot)
  moving_under_ramps(beam.ramps(), pivot)
}

proof fn moving_under_loads(loads: [PointLoad], pivot: Int) {
  claim loads.sum(load => 6 * load.force * (load.at - pivot))
    == loads.sum(load => 6 * load.force * (load.at - 0))
      - 3 * pivot * loads.sum(load => 2 * load.force)

  if loads.size > 0 { moving_under_loads(loads[..loads.size - 1], pivot) }
}

proof fn moving_under_ramps(ramps: [Ramp], pivot: Int) {
  claim ramps.sum(ramp => simpson_moment(ramp, pivot))
    == ramps.sum(ramp => simpson_moment(ramp, 0))
      - 3 * pivot * ramps.sum(ramp => twice_the_area(ramp))

  if ramps.size > 0 { moving_under_ramps(ramps[..ramps.size - 1], pivot) }
}
