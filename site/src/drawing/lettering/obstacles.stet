// The room that's taken by what's drawn in the beam's figure, which its words have to keep out of.
import ../../statics/beam { Beam, Support }
import ../frame { Point }
import ../scene { Scene, beam_bottom, beam_middle, inward, reaction_bottom, reaction_top }
import ../shapes {
  couple_room, knob_room, reaction_room, trestle_room, wall_half_height, wall_moment_room,
  wall_thickness,
}
import ./area { Area }

const margin = Point { x: knob_room, y: knob_room }

pub fn all(scene: Scene, beam: Beam) -> List<Area> {
  arrows(scene, beam)
    + beam.corners.map(corner => Area { center: scene.corner(corner), reach: margin })
    + beam.supports().flat_map(support => [
      around_support(scene, beam, support),
      around_reaction(scene.reaction_x(beam, support)),
    ])
}

// The point loads and the couples.
pub fn arrows(scene: Scene, beam: Beam) -> List<Area> {
  ring = Point { x: couple_room, y: couple_room }
  beam.loads.map(load => around_arrow(scene.arrow_tail(load), scene.arrow_tip(load)))
    + beam.couples.flat_map(couple => [
      around_arrow(scene.couple_knob(couple), scene.couple_center(couple)),
      Area { center: scene.couple_center(couple), reach: ring },
    ])
}

fn around_arrow(tail: Point, tip: Point) -> Area {
  line = Area.between(tail, tip)
  Area { ..line, reach: line.reach + margin }
}

// A wall's room takes in the arrow of its moment.
fn around_support(scene: Scene, beam: Beam, support: Support) -> Area {
  x = scene.support_x(beam, support)
  if support == :wall {
    Area.between(
      Point { x: x - inward(beam) * wall_thickness, y: beam_middle - wall_half_height },
      Point { x: x + inward(beam) * wall_moment_room, y: beam_middle + wall_half_height },
    )
  } else {
    Area.between(
      Point { x: x - trestle_room.x, y: beam_bottom },
      Point { x: x + trestle_room.x, y: beam_bottom + trestle_room.y },
    )
  }
}

fn around_reaction(x: F64) -> Area {
  Area.between(
    Point { x: x - reaction_room, y: reaction_top },
    Point { x: x + reaction_room, y: reaction_bottom },
  )
}
