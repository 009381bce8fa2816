// The pieces that lie on the beam in its figure, and which of them covers which.
import ../editing/parts { Part }
import ../statics/beam { Beam, Couple, PointLoad, Support }
import ./frame { Point }
import ./scene { Scene }
import ./shapes { apex_y, knob_edge, pin_letter_y, roller_foot }

pub type Piece =
  | plus(ramp: Size, center: Point)
  | support(support: Support, x: F64)
  | couple(index: Size, couple: Couple)
  | load(index: Size, load: PointLoad)
  | corner(index: Size, center: Point)

// These are from the bottom up. The figure draws them in this order, which Tab follows too, and a
// press that could take either of two takes the later one.
pub fn pieces(scene: Scene, beam: Beam) -> List<Piece> {
  var found = scene.pluses(beam).map(((ramp, center)) => Piece.plus(ramp, center))
  for support in beam.supports() {
    found.push(:support(support, scene.support_x(beam, support)))
  }

  for i, couple in beam.couples { found.push(:couple(i, couple)) }
  for i, load in beam.loads { found.push(:load(i, load)) }
  for i, corner in beam.corners { found.push(:corner(i, scene.corner(corner))) }
  found
}

// Covering matters twice. A press mustn't take what can't be seen, so `b_hides_a` is strict. A pull
// that would otherwise do nothing may as well take a neighbor, so `part_underneath` is generous.

// This is how far B's triangle goes to each side, at the height of A's letter.
const roller_edge = (roller_foot.x * (pin_letter_y - apex_y) / (roller_foot.y - apex_y)).round()

// Once the letter's middle is this far inside B, no more than a sliver of it shows.
const letter_sliver = 3.0

// When B is drawn over A's letter, A can only be pressed where it sticks out.
pub fn b_hides_a(scene: Scene, beam: Beam, point: Point) -> Bool {
  b = scene.frame.x(beam.b)
  b - scene.frame.x(beam.a) < roller_edge - letter_sliver and point.x > b - roller_edge
}

// Two parts look like one if they're nearer than this, where their knobs would touch and be almost
// level. A and B go by the same measure.
const overlap = Point { x: 2.0 * knob_edge, y: knob_edge }

// The neighbor that B or a corner covers, when it has been pushed as far left as it can go.
pub fn part_underneath(scene: Scene, beam: Beam, part: Part) -> Part? {
  neighbor: Part = match part {
    :support(:b) => :support(:a)
    :corner(i) if i > 0 => :corner(i - 1)
    else => return none
  }

  gap = scene.handle(beam, part) - scene.handle(beam, neighbor)
  is_blocked = part.position(beam) == part.room(beam).0
  if is_blocked and gap.x < overlap.x and gap.y.abs() < overlap.y { neighbor } else { none }
}
