// A beam on two supports or in a wall, and the loads on it. Everything is a whole number of
// centimeters or newtons, so the statics can be worked out without rounding.

pub const min_length = 100
pub const max_length = 2000
pub const min_span = 10
pub const max_force = 100_000
pub const max_intensity = 500
pub const max_torque = 500_000
pub const max_loads = 6
pub const max_couples = 4
pub const max_corners = 10

// Centimeters from the beam's left end.
pub type Position = Int where 0 <= it <= max_length

// Newtons, counted downward.
pub type Force = Int where -max_force <= it <= max_force

// Newtons on each centimeter, which are also tenths of a kN/m. A spread load only presses down.
pub type Intensity = Int where 0 <= it <= max_intensity

// Newton meters, counted counterclockwise.
pub type Torque = Int where -max_torque <= it <= max_torque

pub const cm_per_meter = 100

pub table Support | label: Str {
  a               | "A"
  b               | "B"
  wall            | "Wall"
}

pub table Holding | title: Str {
  pin_and_roller  | "Pin and roller"
  wall_at_left    | "Wall at left"
  wall_at_right   | "Wall at right"
}

pub data PointLoad { at: Position, force: Force }

pub data Couple { at: Position, torque: Torque }

// A corner of the spread load's outline. Two at the same position make a step.
pub data Corner { at: Position, intensity: Intensity }

// The part of the spread load between two neighboring corners, where it varies in a straight line.
pub data Ramp { left: Corner, right: Corner }

// With a wall, A and B hold nothing. `a` and `b` are then the two ends, where they'd come back.
pub data Beam {
  length: Position,
  holding: Holding = :pin_and_roller,
  a: Position,
  b: Position,
  loads: List<PointLoad> = [],
  corners: List<Corner> = [],
  couples: List<Couple> = [],
} where can_stand(length, holding, a, b, loads, corners, couples)

// The supports are apart, everything is on the beam, and the outline never doubles back.
pub fn can_stand(
  length: Position,
  holding: Holding,
  a: Position,
  b: Position,
  loads: [PointLoad],
  corners: [Corner],
  couples: [Couple],
) -> Bool {
  min_length <= length
    and a + min_span <= b <= length
    and (holding == :pin_and_roller or (a == 0 and b == length))
    and loads.size <= max_loads
    and loads.all(load => load.at <= length)
    and corners.size <= max_corners
    and corners.size != 1
    and corners.all(corner => corner.at <= length)
    and corners.is_sorted_by(corner => corner.at)
    and couples.size <= max_couples
    and couples.all(couple => couple.at <= length)
}

pub fn Beam.span(self) -> Int { @b - @a }

pub fn Beam.has_wall(self) -> Bool { @holding != :pin_and_roller }

pub fn Beam.supports(self) -> List<Support> {
  if @has_wall() { [:wall] } else { [:a, :b] }
}

pub fn Beam.position_of(self, support: Support) -> Position {
  match support {
    :a => @a
    :b => @b
    :wall => if @holding == :wall_at_right { @length } else { 0 }
  }
}

pub fn Beam.ramps(self) -> List<Ramp> {
  claim result.size == max(@corners.size - 1, 0)
  claim every i, ramp in result { ramp.left == @corners[i] and ramp.right == @corners[i + 1] }

  List.filled_by(max(@corners.size - 1, 0), i => Ramp { left: @corners[i], right: @corners[i + 1] })
}

pub fn Ramp.width(self) -> Int { @right.at - @left.at }
