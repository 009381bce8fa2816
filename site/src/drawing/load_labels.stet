// The numbers that are written beside the loads.
import ../statics/beam { Beam, Support }
import ../statics/reactions { Reactions }
import ../words/numbers
import ./frame { Point }
import ./labels { Area, Label, arranged }
import ./scene { Scene, beam_bottom, couple_radius, reaction_bottom }

const above = Point { x: 0.0, y: -18.0 }

// This takes in an arrow's head and its knob.
const arrow_margin = 10.0

pub fn for_beam(scene: Scene, beam: Beam) -> List<Label> {
  width = scene.frame.width
  forces = beam.loads.map(
    load => Label {
      text: "{numbers.force(load.force.abs())} kN",
      center: scene.arrow_tail(load) + if load.force < 0 { -above } else { above },
      is_strong: true,
    }.giving_way(around_couples(scene, beam), width)
  )

  var avoids = arrows(scene, beam) + forces.map(label => label.area())
  var torques = List<Label>()
  for couple in beam.couples {
    label = Label {
      text: "{numbers.torque(couple.torque.abs())} kN·m",
      center: scene.couple_knob(couple) + if couple.torque < 0 { -above } else { above },
      is_strong: true,
      avoids: copy avoids,
    }.giving_way(around_supports(scene, beam), width)

    avoids.push(label.area())
    torques.push(label)
  }

  intensities = List.filled_by(beam.corners.size, i => Label {
    text: "{numbers.intensity(beam.corners[i].intensity)} kN/m",
    center: scene.corner(beam.corners[i]) + above,
    avoids,
    // There's more room on the side where the outline is lower.
    prefers_right: (beam.corners.get(i + 1)?.intensity else 0)
      < (beam.corners.get(i - 1)?.intensity else 0),
  })

  forces + torques + intensities
}

// The room that the point loads, the couples and all the labels take up.
pub fn room_taken(scene: Scene, beam: Beam) -> List<Area> {
  arrows(scene, beam)
    + arranged(for_beam(scene, beam), scene.frame.width).map(label => label.area())
}

fn arrows(scene: Scene, beam: Beam) -> List<Area> {
  beam.loads.map(load => around_arrow(scene.arrow_tail(load), scene.arrow_tip(load)))
    + around_couples(scene, beam)
}

fn around_couples(scene: Scene, beam: Beam) -> List<Area> {
  reach = Point { x: couple_radius + 4.0, y: couple_radius + 4.0 }
  beam.couples.flat_map(couple => [
    around_arrow(scene.couple_knob(couple), scene.couple_center(couple)),
    Area { center: scene.couple_center(couple), reach },
  ])
}

// A and B with their arrows, and the words below them. A wall's words make way by themselves.
fn around_supports(scene: Scene, beam: Beam) -> List<Area> {
  beam.supports().filter(support => support != :wall).flat_map(support => [
    Area {
      center: Point {
        x: scene.frame.x(beam.position_of(support)),
        y: (beam_bottom + reaction_bottom) / 2.0,
      },
      reach: Point { x: 24.0, y: (reaction_bottom - beam_bottom) / 2.0 },
    },
    around_words(scene, beam, support),
  ])
}

// There's room for two lines, and a light support that pulls down has a third.
fn around_words(scene: Scene, beam: Beam, support: Support) -> Area {
  reactions = Reactions.of(beam)
  reach = if reactions.is_light(support) and reactions.pulls_down(support) { 23.5 } else { 16.0 }
  Area {
    center: Point { x: scene.reaction_label_x(beam, support), y: reaction_bottom + 2.0 + reach },
    reach: Point { x: 34.0, y: reach },
  }
}

fn around_arrow(tail: Point, tip: Point) -> Area {
  Area {
    center: (tail + tip) / 2.0,
    reach: Point { x: arrow_margin, y: (tail.y - tip.y).abs() / 2.0 + arrow_margin },
  }
}
