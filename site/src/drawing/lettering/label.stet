// A number that's written on a figure.
import ../frame { Point }
import ../shapes { knob_edge }
import ./area { Area }
import ./text_sizes { label_width, line_height }

pub data Label {
  text: Text,
  center: Point,
  is_strong: Bool = false,
  // It's never left out, so whoever makes two of these has to keep them apart.
  is_essential: Bool = false,
  // A thin line leads to this knob.
  points_to: Point? = none,
}

// A label's usual place is this far from its knob.
pub const above_knob = Point { x: 0.0, y: -(knob_edge + 10.0) }

fn Label.half_width(self) -> F64 { label_width(@text) / 2.0 }

pub fn Label.area(self) -> Area {
  Area { center: @center, reach: Point { x: @half_width(), y: line_height / 2.0 } }
}

// Moves the label in from the figure's edges.
pub fn Label.within(self, width: F64) -> Label {
  @at(@center.x.clamp(@half_width(), width - @half_width()))
}

pub fn Label.at(self, x: F64) -> Label { Label { ..self, center: Point { ..@center, x } } }
