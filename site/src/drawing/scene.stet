// Where things go in the picture of the beam.
import ../editing/changes
import ../editing/parts { Part }
import ../statics/beam { Beam, Corner, Couple, PointLoad, Support, max_corners }
import ./frame { Frame, Point }
import ./scales { Scales }
import ./shapes

pub const height = 304.0
pub const beam_top = 132.0
pub const beam_bottom = 146.0
pub const beam_middle = (beam_top + beam_bottom) / 2.0

// A reaction's arrow runs between these.
pub const reaction_top = beam_bottom + shapes.trestle_room.y + 4.0
pub const reaction_bottom = reaction_top + 36.0

// This leaves room for the longest upward arrow, and the label below it.
pub const ruler_y = 280.0
pub const lowest_text = ruler_y - 4.0

// Even a tiny force needs room for its arrowhead.
const shortest_arrow = 22.0
const arrow_growth = 82.0
const outline_height = 96.0

pub data Scene { frame: Frame, scales: Scales }

pub fn Scene.support_x(self, beam: Beam, support: Support) -> F64 {
  @frame.x(beam.position_of(support))
}

// A reaction's arrow is under the middle of its support, which for a wall is beyond the beam's end.
pub fn Scene.reaction_x(self, beam: Beam, support: Support) -> F64 {
  behind = if support == :wall { inward(beam) * shapes.wall_thickness / 2.0 } else { 0.0 }
  @support_x(beam, support) - behind
}

// A load pushes on the beam, so an upward one is drawn below it.
pub fn Scene.arrow_tip(self, load: PointLoad) -> Point {
  Point { x: @frame.x(load.at), y: if load.force < 0 { beam_bottom } else { beam_top } }
}

pub fn Scene.arrow_tail(self, load: PointLoad) -> Point {
  Point { x: @frame.x(load.at), y: knob_y(load.force, @scales.force) }
}

pub fn Scene.couple_center(self, couple: Couple) -> Point {
  Point { x: @frame.x(couple.at), y: beam_middle }
}

// A couple's knob is above the beam if it's counterclockwise, and goes further out as it grows.
pub fn Scene.couple_knob(self, couple: Couple) -> Point {
  Point { x: @frame.x(couple.at), y: knob_y(couple.torque, @scales.torque) }
}

// A stalk joins the knob to the couple's curve.
pub fn Scene.stalk_root(self, couple: Couple) -> Point {
  rise = if couple.torque < 0 { -shapes.couple_radius } else { shapes.couple_radius }
  Point { x: @frame.x(couple.at), y: beam_middle - rise }
}

fn knob_y(amount: Int, scale: F64) -> F64 {
  length = shortest_arrow + F64(amount.abs()) / scale * arrow_growth
  if amount < 0 { beam_bottom + length } else { beam_top - length }
}

pub fn Scene.corner(self, corner: Corner) -> Point {
  Point {
    x: @frame.x(corner.at),
    y: beam_top - F64(corner.intensity) / @scales.intensity * outline_height,
  }
}

// A plus needs this much of the outline, to be out of the reach of the corners on each side.
const shortest_ramp = 2.0 * (shapes.knob_reach + shapes.plus_reach)

// Each long enough ramp has a plus, which can be pulled out into a new corner.
pub fn Scene.pluses(self, beam: Beam) -> List<(Size, Point)> {
  var found = List<(Size, Point)>()
  if beam.corners.size == max_corners { return found }
  for i, ramp in beam.ramps() {
    if @frame.x(ramp.right.at) - @frame.x(ramp.left.at) < shortest_ramp { continue }
    found.push((i, @corner(changes.new_corner(ramp))))
  }

  found
}

// The point that follows the pointer when a part is dragged.
pub fn Scene.handle(self, beam: Beam, part: Part) -> Point {
  match part {
    :load(i) => @arrow_tail(beam.loads[i])
    :couple(i) => @couple_knob(beam.couples[i])
    :corner(i) => @corner(beam.corners[i])
    else => Point { x: @frame.x(part.position(beam)), y: beam_top }
  }
}

// The amount that puts a part's handle at this height, as far as the picture has room.
pub fn Scene.amount_at(self, part: Part, y: F64) -> F64 {
  if part is :corner(_) {
    return ((beam_top - y) / outline_height).clamp(0.0, 1.0) * @scales.intensity
  }

  down = ((beam_top - y - shortest_arrow) / arrow_growth).clamp(0.0, 1.0)
  up = ((y - beam_bottom - shortest_arrow) / arrow_growth).clamp(0.0, 1.0)
  (down - up) * if part is :couple(_) { @scales.torque } else { @scales.force }
}

pub fn Scene.outline(self, corners: [Corner]) -> Text {
  [first, .., last] = corners else return ""
  around = [Corner { ..first, intensity: 0 }] + corners + [Corner { ..last, intensity: 0 }]
  around.map(corner => @corner(corner).pair()).join(" ")
}

// The tails of the small arrows that fill the spread load.
pub fn Scene.rain(self, beam: Beam) -> List<Point> {
  var tails = List<Point>()
  for ramp in beam.ramps() {
    (left, right) = (@corner(ramp.left), @corner(ramp.right))
    count = ((right.x - left.x) / 22.0).round().to_int_clamped(0, 200)
    for i in 0..count {
      share = (F64(i) + 0.5) / F64(count)
      tails.push(left + (right - left) * share)
    }
  }

  tails.filter(tail => tail.y < beam_top - 10.0)
}

// The direction from a wall along the beam.
pub fn inward(beam: Beam) -> F64 {
  if beam.holding == :wall_at_left { 1.0 } else { -1.0 }
}
