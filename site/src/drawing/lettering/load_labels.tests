import ../../editing/examples { bare, couple, load }
import ../../statics/analysis { Analysis }
import ../crowds { Crowd, Width, scene_for }
import ./layout { Lettering }
import ./obstacles

test "a crowd's labels keep off each other and the arrows, and each is by its own knob or leads there" (
  crowd: Crowd,
  width: Width,
) {
  beam = crowd.beam()
  scene = scene_for(beam, F64(width))
  lettering = Lettering.of(scene, Analysis.of(beam))
  (words, shown) = (lettering.words.map((_, each) => each.area()), lettering.labels)
  named = shown.filter(label => label.is_strong)
  for label in named {
    expect label.area().is_clear_of(obstacles.all(scene, beam) + words)
    expect label.points_to is not some(knob)
      or not words.any(area => area.is_crossed_by(knob, label.area().nearest_to(knob)))
    expect shown.count(other => other.area().touches(label.area())) == 1
  }

  var knobs =
    beam.couples.map(couple => ("{couple.torque.abs() / 1000} kN·m", scene.couple_knob(couple)))
  for one in beam.loads {
    count = beam.loads.count(other => other == one)
    force = "{one.force.abs() / 1000} kN"
    knobs.push((if count == 1 { force } else { "{count} × {force}" }, scene.arrow_tail(one)))
  }

  // A figure that's narrower than a phone's may have no clear place for a label.
  if width < 372 { return }
  for (text, knob) in knobs {
    expect named.any(
      label => label.text == text
        and if label.points_to is some(end) {
          end == knob
        } else {
          knobs.all(
            ((_, other)) => label.center.distance_to(knob) <= label.center.distance_to(other)
          )
        }
    )
  }
}

test "a label that the figure's edge pushes over the next knob has a line to its own" {
  beam = Beam { ..bare, loads: [load(0, 1), load(0, 1), load(10, 1)] }
  scene = scene_for(beam, 372.0)
  labels = placed(scene, beam, obstacles.all(scene, beam), [])
  expect labels[0].points_to == scene.arrow_tail(beam.loads[0])
}

test "a load that's shut in by both supports' words keeps its label" {
  beam = Beam { ..bare, b: 10, loads: [load(0, -10)], couples: [couple(30, -25)] }
  scene = scene_for(beam, 372.0)
  labels = Lettering.of(scene, Analysis.of(beam)).labels
  expect labels.map(label => label.text) == ["10 kN", "25 kN·m"]
}
