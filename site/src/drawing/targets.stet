// What a press at a point of the beam's figure would take. The browser can't be left to say, since
// it would choose whichever part's reach was drawn last.
import ../editing/parts { Part }
import ../statics/beam { Beam, Support }
import ./frame { Point }
import ./scene { Scene, beam_bottom, beam_top }
import ./shapes
import ./stack { Piece, b_hides_a }

pub type Target = part(Part) | plus(ramp: Size)

pub fn Target.of(piece: Piece) -> Target {
  match piece {
    :plus(ramp, _) => :plus(ramp)
    :support(support, _) => :part(:support(support))
    :couple(i, _) => :part(:couple(i))
    :load(i, _) => :part(:load(i))
    :corner(i, _) => :part(:corner(i))
  }
}

// Something to take hold of, and how far the pointer is from its middle. It's drawn out to `edge`
// from there, and can be taken from as far as `reach`.
data Grip { target: Target, distance: F64, edge: F64, reach: F64, is_knob_or_letter: Bool = false }

fn Grip.gap(self) -> F64 { max(@distance - @edge, 0.0) }

// A knob or a letter that's under the pointer comes first, and then whatever is nearest. Of two
// that tie, it's the one on top. The shading only takes what's left.
pub fn target_at(scene: Scene, beam: Beam, point: Point) -> Target? {
  near = stack.pieces(scene, beam)
    .flat_map(piece => grips(scene, beam, piece, point))
    .filter(grip => grip.distance <= grip.reach)
    .reversed()
  if near.first_where(grip => grip.is_knob_or_letter and grip.gap() == 0.0) is some(grip) {
    return grip.target
  }

  if near.min_by(grip => grip.gap()) is some(grip) { return grip.target }
  if is_in_shading(scene, beam, point) { Target.part(:spread) } else { none }
}

fn grips(scene: Scene, beam: Beam, piece: Piece, point: Point) -> List<Grip> {
  match piece {
    :plus(ramp, center) => [plus(ramp, point.distance_to(center))]
    :support(:wall, _) => []
    :support(:a, _) if b_hides_a(scene, beam, point) => []
    :support(support, x) => {
      middle = Point { x, y: beam_bottom + shapes.letter_y }
      [letter(support, point.distance_to(middle))]
    }
    :couple(i, couple) => {
      (center, end) = (scene.couple_center(couple), scene.couple_knob(couple))
      [
        line(:couple(i), (point.distance_to(center) - shapes.couple_radius).abs()),
        line(:couple(i), point.distance_to_upright(end, scene.stalk_root(couple).y)),
        knob(:couple(i), point.distance_to(end)),
      ]
    }
    :load(i, load) => {
      (tail, tip) = (scene.arrow_tail(load), scene.arrow_tip(load))
      [
        line(:load(i), point.distance_to_upright(tail, tip.y)),
        knob(:load(i), point.distance_to(tail)),
      ]
    }
    :corner(i, center) => [knob(:corner(i), point.distance_to(center))]
  }
}

fn plus(ramp: Size, distance: F64) -> Grip {
  Grip { target: :plus(ramp), distance, edge: shapes.plus_edge, reach: shapes.plus_reach }
}

fn letter(support: Support, distance: F64) -> Grip {
  Grip {
    target: :part(:support(support)),
    distance,
    edge: shapes.letter_edge,
    reach: shapes.letter_reach,
    is_knob_or_letter: true,
  }
}

fn knob(part: Part, distance: F64) -> Grip {
  Grip {
    target: :part(part),
    distance,
    edge: shapes.knob_edge,
    reach: shapes.knob_reach,
    is_knob_or_letter: true,
  }
}

fn line(part: Part, distance: F64) -> Grip {
  Grip { target: :part(part), distance, edge: shapes.line_edge, reach: shapes.line_reach }
}

// This takes in the outline, which is all that shows of a spread load of nothing.
fn is_in_shading(scene: Scene, beam: Beam, point: Point) -> Bool {
  beam.ramps().any(ramp => {
    (left, right) = (scene.corner(ramp.left), scene.corner(ramp.right))
    ramp.width() > 0
      and left.x <= point.x <= right.x
      and left.y + (right.y - left.y) * (point.x - left.x) / (right.x - left.x) - 1.0
        <= point.y
        <= beam_top
  })
}
