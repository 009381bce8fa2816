// The intensities that are written above the spread load's corners.
import ../../statics/beam { Beam }
import ../../words/numbers
import ../frame { Point }
import ../scene { Scene }
import ./area { Area }
import ./label { Label, above_knob }
import ./obstacles
import ./stepping { sidesteps }
import ./thinning { thinned }

// A label in its usual place, and the side that it takes if both are equally near.
data Wish { label: Label, prefers_right: Bool = false }

// They never cover `taken`, and keep off the loads' arrows if they can.
pub fn placed(scene: Scene, beam: Beam, taken: [Area]) -> List<Label> {
  wishes = List.filled_by(beam.corners.size, i => Wish {
    label: Label {
      text: "{numbers.intensity(beam.corners[i].intensity)} kN/m",
      center: scene.corner(beam.corners[i]) + above_knob,
    },
    // There's more room on the side where the outline is lower.
    prefers_right: (beam.corners.get(i + 1)?.intensity else 0)
      < (beam.corners.get(i - 1)?.intensity else 0),
  })

  arranged(wishes, obstacles.arrows(scene, beam), taken, scene.frame.width)
}

// Labels only step aside once they've been thinned, so that one never takes another's place. A step
// may bring back one that was left out.
fn arranged(wishes: [Wish], arrows: [Area], taken: [Area], width: F64) -> List<Label> {
  avoided = arrows + taken
  var shown = thinned(wishes.map(wish => wish.label), taken, width)
  for i, wish in wishes {
    as_it_was = shown[i].take()
    label = wish.label.within(width)
    free = sidesteps(label.area(), avoided, wish.prefers_right)
      .map(center => Label { ..label, center }.within(width))
      .first_where(step => step.area().is_clear_of(avoided) and not covers(step, shown))
    shown[i] = free else as_it_was
  }

  shown.filter_map(label => label)
}

fn covers(label: Label, others: [Label?]) -> Bool {
  others.any(slot => slot is some(other) and other.area().touches(label.area()))
}

test "a label steps aside to where there's room, and otherwise stays" {
  center = Point { x: 100.0, y: 0.0 }
  post = Area { center, reach: Point { x: 9.0, y: 50.0 } }
  (label, other) = (Label { text: "0123456789", center }, Label { text: "other", center }.at(30.0))
  expect arranged([Wish { label }], [post], [], 200.0) == [label.at(50.0)]
  expect arranged([Wish { label, prefers_right: true }], [post], [], 200.0) == [label.at(150.0)]
  both = [Wish { label }, Wish { label: other }]
  expect arranged(both, [post], [], 200.0) == [label.at(150.0), other]
  expect arranged(both, [post], [], 180.0) == [label, other]
}
