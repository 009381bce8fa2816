// The numbers that are written beside the loads.
import ../statics/beam { Beam }
import ../words/numbers
import ./frame { Point }
import ./labels { Area, Label, arranged }
import ./scene { Scene, couple_radius }

const above = Point { x: 0.0, y: -18.0 }

// This takes in an arrow's head and its knob.
const arrow_margin = 10.0

pub fn for_beam(scene: Scene, beam: Beam) -> List<Label> {
  forces = beam.loads.map(load => Label {
    text: "{numbers.force(load.force.abs())} kN",
    center: scene.arrow_tail(load) + if load.force < 0 { -above } else { above },
    is_strong: true,
  })

  var avoids = arrows(scene, beam) + forces.map(label => label.within(scene.frame.width).area())
  var torques = List<Label>()
  for couple in beam.couples {
    label = Label {
      text: "{numbers.torque(couple.torque.abs())} kN·m",
      center: scene.couple_knob(couple) + if couple.torque < 0 { -above } else { above },
      is_strong: true,
      avoids,
    }

    avoids.push(label.within(scene.frame.width).area())
    torques.push(label)
  }

  intensities = List.filled_by(beam.corners.size, i => Label {
    text: "{numbers.intensity(beam.corners[i].intensity)} kN/m",
    center: scene.corner(beam.corners[i]) + above,
    avoids,
    // There's more room on the side where the outline is lower.
    prefers_right: (beam.corners.get(i + 1)?.intensity else 0)
      < (beam.corners.get(i - 1)?.intensity else 0),
  })

  forces + torques + intensities
}

// The room that the point loads, the couples and all the labels take up.
pub fn room_taken(scene: Scene, beam: Beam) -> List<Area> {
  arrows(scene, beam)
    + arranged(for_beam(scene, beam), scene.frame.width).map(label => label.area())
}

fn arrows(scene: Scene, beam: Beam) -> List<Area> {
  ring = Point { x: couple_radius + 4.0, y: couple_radius + 4.0 }
  beam.loads.map(load => around_arrow(scene.arrow_tail(load), scene.arrow_tip(load)))
    + beam.couples.map(
      couple => around_arrow(scene.couple_knob(couple), scene.couple_center(couple))
    )
    + beam.couples.map(couple => Area { center: scene.couple_center(couple), reach: ring })
}

fn around_arrow(tail: Point, tip: Point) -> Area {
  Area {
    center: (tail + tip) / 2.0,
    reach: Point { x: arrow_margin, y: (tail.y - tip.y).abs() / 2.0 + arrow_margin },
  }
}
