// The geometry of the shear and moment diagrams.
import ../statics/crest { crest_of }
import ../statics/cubic { Cubic, Microns, microns_per_cm }
import ../statics/fraction { Fraction }
import ../statics/stretch { Stretch }
import ../words/numbers
import ./frame { Frame, Point }

pub const height = 156.0

// The room above and below the curve, for its numbers.
const margin = 24.0

pub table Quantity | title: Str       | symbol: Str | unit: Str {
  shear            | "Shear force"    | "V"         | "kN"
  moment           | "Bending moment" | "M"         | "kN·m"
}

fn Quantity.formula(self, stretch: Stretch) -> Cubic {
  if self == :shear { stretch.shear() } else { stretch.moment }
}

pub fn Quantity.at(self, stretch: Stretch, x: Microns) -> Fraction {
  if self == :shear { stretch.shear_at(x) } else { stretch.moment_at(x) }
}

pub fn Quantity.write(self, value: Fraction) -> Text {
  if self == :shear {
    numbers.force_from_trillionths(value)
  } else {
    numbers.moment_from_trillionths(value)
  }
}

// The values that a diagram has room for, which always include zero.
pub data Axis { low: F64 = 0.0, high: F64 = 0.0 }
pub Axis is vector

pub fn Axis.including(self, other: Axis) -> Axis {
  Axis { low: min(@low, other.low), high: max(@high, other.high) }
}

// This is 0 at the top of the axis, and 1 at the bottom.
pub fn Axis.depth_of(self, value: F64) -> F64 {
  if @high > @low { (@high - value) / (@high - @low) } else { 0.5 }
}

pub fn Axis.around(quantity: Quantity, stretches: [Stretch]) -> Axis {
  var axis = Axis {}
  for stretch in stretches {
    for x in [stretch.start(), crest_of(stretch), stretch.end()] {
      value = quantity.at(stretch, x).to_float()
      axis = axis.including(Axis { low: value, high: value })
    }
  }

  axis
}

pub data Plot { quantity: Quantity, frame: Frame, axis: Axis, is_flipped: Bool = false }

fn Plot.y(self, value: F64) -> F64 {
  share = @axis.depth_of(value)
  margin + (height - 2.0 * margin) * if @is_flipped { 1.0 - share } else { share }
}

pub fn Plot.zero_y(self) -> F64 { @y(0.0) }

pub fn Plot.point(self, x: Microns, value: Fraction) -> Point {
  Point { x: @frame.fine_x(x), y: @y(value.to_float()) }
}

pub fn Plot.on_axis(self, x: Microns) -> Point { Point { x: @frame.fine_x(x), y: @zero_y() } }

pub fn Plot.is_level(self, stretch: Stretch) -> Bool {
  @quantity.formula(stretch).slope() == Cubic {}
}

// The diagram between two places, leaving the axis at the first and returning at the second.
pub fn Plot.path(self, stretches: [Stretch], from: Microns, to: Microns) -> Text {
  var path = "M {@on_axis(from).pair()}"
  for stretch in stretches {
    (start, end) = (max(from, stretch.start()), min(to, stretch.end()))
    if start < end { path += @curve(stretch, start, end) }
  }

  "{path} L {@on_axis(to).pair()}"
}

pub fn Plot.whole_path(self, stretches: [Stretch]) -> Text {
  @path(stretches, 0, @frame.length * microns_per_cm)
}

// A Bézier curve with a cubic's values and slopes at its ends is that cubic, so nothing is sampled.
fn Plot.curve(self, stretch: Stretch, from: Microns, to: Microns) -> Text {
  first = @point(from, @quantity.at(stretch, from))
  last = @point(to, @quantity.at(stretch, to))
  third = F64(to - from) / F64(3 * microns_per_cm)
  leaving = first + @heading(stretch, from) * third
  arriving = last - @heading(stretch, to) * third
  " L {first.pair()} C {leaving.pair()} {arriving.pair()} {last.pair()}"
}

// How far the tangent at x moves on the screen for each centimeter of beam.
pub fn Plot.heading(self, stretch: Stretch, x: Microns) -> Point {
  slope = F64(@quantity.formula(stretch).slope().at(x)) / F64(stretch.denominator)
  Point { x: @frame.x(1) - @frame.x(0), y: @y(slope) - @zero_y() }
}
