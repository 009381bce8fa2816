// What a press at a point of the beam's figure would take. The browser can't be left to say, since
// it would choose whichever part's reach was drawn last.
import ../editing/parts { Part }
import ../statics/beam { Beam, Support }
import ./frame { Point }
import ./scene { Scene, beam_bottom, beam_top }
import ./shapes { couple_radius }

pub type Target = part(Part) | plus(ramp: Size)

// Something to take hold of, and how far the pointer is from its middle. It's drawn out to `edge`
// from there, and can be taken from as far as `reach`.
data Grip { target: Target, distance: F64, edge: F64, reach: F64, is_knob_or_letter: Bool = false }

fn Grip.gap(self) -> F64 { max(@distance - @edge, 0.0) }

// A knob or a letter that's under the pointer comes first, and then whatever is nearest. Of two
// that tie, it's the one on top. The shading only takes what's left.
pub fn target_at(scene: Scene, beam: Beam, point: Point) -> Target? {
  near = grips(scene, beam, point).filter(grip => grip.distance <= grip.reach).reversed()
  if near.first_where(grip => grip.is_knob_or_letter and grip.gap() == 0.0) is some(grip) {
    return grip.target
  }

  if near.min_by(grip => grip.gap()) is some(grip) { return grip.target }
  if is_in_shading(scene, beam, point) { Target.part(:spread) } else { none }
}

// These are in the order that they're drawn.
fn grips(scene: Scene, beam: Beam, point: Point) -> List<Grip> {
  var found = List<Grip>()
  for (ramp, center) in scene.pluses(beam) {
    distance = point.distance_to(center)
    found.push(Grip {
      target: :plus(ramp),
      distance,
      edge: shapes.plus_edge,
      reach: shapes.plus_reach,
    })
  }

  for support in beam.supports() {
    if support == :wall or (support == :a and b_hides_a(scene, beam, point)) { continue }
    found.push(Grip {
      target: :part(:support(support)),
      distance: point.distance_to(Point {
        x: scene.frame.x(beam.position_of(support)),
        y: beam_bottom + shapes.letter_y,
      }),
      edge: shapes.letter_edge,
      reach: shapes.letter_reach,
      is_knob_or_letter: true,
    })
  }

  for i, couple in beam.couples {
    (center, end) = (scene.couple_center(couple), scene.couple_knob(couple))
    root = Point { ..center, y: center.y + couple_radius.copysign(end.y - center.y) }
    found.push(line(:couple(i), (point.distance_to(center) - couple_radius).abs()))
    found.push(line(:couple(i), point.distance_to_upright(end, root.y)))
    found.push(knob(:couple(i), point.distance_to(end)))
  }

  for i, load in beam.loads {
    tail = scene.arrow_tail(load)
    found.push(line(:load(i), point.distance_to_upright(tail, scene.arrow_tip(load).y)))
    found.push(knob(:load(i), point.distance_to(tail)))
  }

  for i, corner in beam.corners {
    found.push(knob(:corner(i), point.distance_to(scene.corner(corner))))
  }

  found
}

fn knob(part: Part, distance: F64) -> Grip {
  Grip {
    target: :part(part),
    distance,
    edge: shapes.knob_edge,
    reach: shapes.knob_reach,
    is_knob_or_letter: true,
  }
}

fn line(part: Part, distance: F64) -> Grip {
  Grip { target: :part(part), distance, edge: shapes.line_edge, reach: shapes.line_reach }
}

// When B is drawn over A's letter, A can only be pressed where it sticks out.
fn b_hides_a(scene: Scene, beam: Beam, point: Point) -> Bool {
  b = scene.frame.x(beam.b)
  b - scene.frame.x(beam.a) < 12.0 and point.x > b - 15.0
}

// This takes in the outline, which is all that shows of a spread load of nothing.
fn is_in_shading(scene: Scene, beam: Beam, point: Point) -> Bool {
  beam.ramps().any(ramp => {
    (left, right) = (scene.corner(ramp.left), scene.corner(ramp.right))
    ramp.width() > 0
      and left.x <= point.x <= right.x
      and left.y + (right.y - left.y) * (point.x - left.x) / (right.x - left.x) - 1.0
        <= point.y
        <= beam_top
  })
}
