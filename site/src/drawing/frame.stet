// The figures are stacked, and share one horizontal scale. They're drawn in the screen's own
// pixels, so that their words stay the same size on a phone.
import ../statics/cubic { microns_per_cm }

pub data Point { x: F64, y: F64 }
pub Point is vector

// The point as it's written in an SVG path.
pub fn Point.pair(self) -> Text { "{@x.to_fixed(2)},{@y.to_fixed(2)}" }

pub fn Point.distance_to(self, other: Point) -> F64 { (@x - other.x).hypot(@y - other.y) }

// The distance to the line that runs straight up or down from `start` to a height.
pub fn Point.distance_to_upright(self, start: Point, end_y: F64) -> F64 {
  @distance_to(Point { ..start, y: @y.clamp(min(start.y, end_y), max(start.y, end_y)) })
}

// `width` is in pixels, and `length` in centimeters.
pub data Frame { width: F64, length: Int }

pub fn Frame.left(self) -> F64 {
  if @width < 560.0 { 26.0 } else { 48.0 }
}

pub fn Frame.right(self) -> F64 { @width - @left() }
fn Frame.pixels_per_cm(self) -> F64 { (@right() - @left()) / F64(@length) }

pub fn Frame.x(self, cm: Int) -> F64 { @left() + F64(cm) * @pixels_per_cm() }

pub fn Frame.fine_x(self, microns: Int) -> F64 {
  @left() + F64(microns) / F64(microns_per_cm) * @pixels_per_cm()
}

pub fn Frame.cm(self, x: F64) -> F64 { (x - @left()) / @pixels_per_cm() }

// Round positions for the ruler, as close together as their numbers fit.
pub fn Frame.ticks(self) -> List<Int> {
  gap = [10, 20, 50, 100, 200].first_where(cm => F64(cm) * @pixels_per_cm() >= 52.0) else 500
  List.filled_by(@length / gap + 1, i => i * gap)
}

expect Frame { width: 896.0, length: 800 }.x(200) == 248.0
expect Frame { width: 360.0, length: 750 }.ticks() == [0, 200, 400, 600]
