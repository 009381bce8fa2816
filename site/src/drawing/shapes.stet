// The size of each thing that's drawn in the beam's figure, in pixels. The views draw by these,
// targets.stet takes presses by them, and obstacles.stet keeps words away by them. So change a size
// here, and the rest follows.
//
// A shape's edge is how far its ink goes from its middle. Its reach is how far away it can be taken
// from, so that a finger can find it. Its room is how far away words have to stay.
import ./frame { Point }

// This is to the nearest half pixel.
fn edge_of(radius: F64, stroke: F64) -> F64 { (2.0 * radius + stroke).round() / 2.0 }

// A point load, a couple and a corner each have a knob.
pub const knob_radius = 6.5
pub const knob_stroke = 2.75
pub const knob_edge = edge_of(knob_radius, knob_stroke)
pub const knob_reach = knob_edge + 7.0

pub const plus_radius = 6.0
pub const plus_stroke = 1.1
pub const plus_edge = edge_of(plus_radius, plus_stroke)
pub const plus_reach = 2.0 * plus_edge

// The straight arrows. The small ones that fill the spread load are its rain.
pub const load_thickness = 3.6
pub const reaction_thickness = 3.2
pub const rain_thickness = 1.4

fn head_edge(thickness: F64) -> F64 { 2.0 * thickness }

// This is the same for a knob and for the arrow under it.
pub const knob_room = max(knob_edge, head_edge(load_thickness)) + 2.0
pub const reaction_room = head_edge(reaction_thickness).ceil() + 1.0

// A couple's stalk and its curve can be taken just as a load's shaft can.
pub const line_edge = edge_of(0.0, load_thickness)
pub const line_reach = line_edge + 8.0

// A curl is a curved arrow. Its rim of paper sets it off from the beam that it crosses.
pub const curl_stroke = 3.2
pub const curl_rim = 6.0
pub const curl_head_length = 12.0
pub const curl_head_edge = 6.0

pub const couple_radius = 20.0
pub const couple_room = edge_of(couple_radius, curl_rim) + 1.0

pub const wall_thickness = 18.0
pub const wall_half_height = 38.0

// The wall's moment goes around any couple that stands at the wall.
pub const wall_moment_radius = couple_radius + 15.0
pub const wall_moment_room = wall_moment_radius + curl_head_edge

// A and B are trestles, which are measured down from the beam's underside. Each is a triangle with
// its letter inside. A's foot is on the ground, and B's is on wheels.
pub const apex_y = 1.0
pub const ground_y = 33.0
pub const ground_edge = 23.0
pub const hatch_length = 5.0
pub const pin_foot = Point { x: 18.0, y: ground_y }
pub const roller_foot = Point { x: 17.0, y: ground_y - 7.0 }
pub const trestle_room = Point { x: ground_edge + 1.0, y: ground_y + hatch_length + 1.0 }

pub const pin_letter_y = 23.0
pub const roller_letter_y = 18.0

// Both are taken at one height, so that a press between them goes to the nearer.
pub const letter_y = ((pin_letter_y + roller_letter_y) / 2.0).floor()
pub const letter_edge = 9.0
pub const letter_reach = 26.0

// The outline of an upright arrow.
pub fn arrow(tail: Point, tip_y: F64, thickness: F64) -> Text {
  neck_y = tip_y + thickness * if tail.y < tip_y { -4.0 } else { 4.0 }
  (shaft, head) = (thickness / 2.0, head_edge(thickness))
  around = [
    (-shaft, tail.y),
    (-shaft, neck_y),
    (-head, neck_y),
    (0.0, tip_y),
    (head, neck_y),
    (shaft, neck_y),
    (shaft, tail.y),
  ]
  around.map(((dx, y)) => Point { x: tail.x + dx, y }.pair()).join(" ")
}
