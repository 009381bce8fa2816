import ../editing/examples { bare, load }
import ../statics/samples { Crowd, Width, scene_for }

test "a crowd's labels keep off each other and the arrows, and each is by its own knob or leads there" (
  crowd: Crowd,
  width: Width,
) {
  beam = crowd.beam()
  scene = scene_for(beam, F64(width))
  shown = arranged(for_beam(scene, beam), F64(width))
  named = shown.filter(label => label.is_strong)
  for label in named {
    expect label.area().is_clear_of(obstacles.all(scene, beam))
    expect shown.count(other => other.area().touches(label.area())) == 1
  }

  var knobs =
    beam.couples.map(couple => ("{couple.torque.abs() / 1000} kN·m", scene.couple_knob(couple)))
  for one in beam.loads {
    count = beam.loads.count(other => other == one)
    force = "{one.force.abs() / 1000} kN"
    knobs.push((if count == 1 { force } else { "{count} × {force}" }, scene.arrow_tail(one)))
  }

  for (text, knob) in knobs {
    expect width < 372
      or named.any(
        label => label.text == text
          and if label.points_to is some(end) {
            end == knob
          } else {
            knobs.all(
              ((_, other)) => label.center.distance_to(knob) <= label.center.distance_to(other)
            )
          }
      )
  }
}

test "a label that the figure's edge pushes over the next knob has a line to its own" {
  beam = Beam { ..bare, loads: [load(0, 1), load(0, 1), load(10, 1)] }
  scene = scene_for(beam, 372.0)
  expect for_beam(scene, beam)[0].points_to == scene.arrow_tail(beam.loads[0])
}
