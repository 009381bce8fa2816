// The room that's taken by what's drawn in the beam's figure, which its words have to keep out of.
import ../statics/beam { Beam, Support }
import ./frame { Point }
import ./labels { Area }
import ./scene {
  Scene, beam_bottom, beam_middle, couple_radius, inward, reaction_bottom, reaction_top,
  wall_half_height, wall_moment_radius, wall_thickness,
}

// This takes in an arrow's head and its knob.
const margin = Point { x: 10.0, y: 10.0 }

pub fn all(scene: Scene, beam: Beam) -> List<Area> {
  arrows(scene, beam)
    + beam.corners.map(corner => Area { center: scene.corner(corner), reach: margin })
    + beam.supports().flat_map(support => around_support(scene, beam, support))
}

// The point loads and the couples.
pub fn arrows(scene: Scene, beam: Beam) -> List<Area> {
  ring = Point { x: couple_radius + 4.0, y: couple_radius + 4.0 }
  beam.loads.map(load => around_arrow(scene.arrow_tail(load), scene.arrow_tip(load)))
    + beam.couples.flat_map(couple => [
      around_arrow(scene.couple_knob(couple), scene.couple_center(couple)),
      Area { center: scene.couple_center(couple), reach: ring },
    ])
}

fn around_arrow(tail: Point, tip: Point) -> Area {
  line = Area.between(tail, tip)
  Area { ..line, reach: line.reach + margin }
}

fn around_support(scene: Scene, beam: Beam, support: Support) -> List<Area> {
  x = scene.frame.x(beam.position_of(support))
  if support != :wall {
    trestle = Area.between(
      Point { x: x - 24.0, y: beam_bottom },
      Point { x: x + 24.0, y: reaction_top - 4.0 },
    )
    return [trestle, around_reaction(x)]
  }

  (back, front) = (x - inward(beam) * wall_thickness, x + inward(beam) * (wall_moment_radius + 6.0))
  wall = Area.between(
    Point { x: back, y: beam_middle - wall_half_height },
    Point { x: front, y: beam_middle + wall_half_height },
  )

  [wall, around_reaction((x + back) / 2.0)]
}

fn around_reaction(x: F64) -> Area {
  Area.between(Point { x: x - 8.0, y: reaction_top }, Point { x: x + 8.0, y: reaction_bottom })
}
