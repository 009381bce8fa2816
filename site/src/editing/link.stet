// A beam as a piece of an address, such as "800.0.600x800.5000x". Its three lists of numbers are
// the length and the supports, the point loads, and the corners. Any couples make a fourth. A wall
// is an L or an R in place of the supports, as in "300.Lx300.5000x".
import ../statics/beam {
  Beam, Corner, Couple, Force, Holding, Intensity, PointLoad, Position, Torque, can_stand,
}

pub fn encode(beam: Beam) -> Text {
  loads = beam.loads.map(load => "{load.at}.{load.force}").join(".")
  corners = beam.corners.map(corner => "{corner.at}.{corner.intensity}").join(".")
  couples = beam.couples.map(couple => "{couple.at}.{couple.torque}").join(".")
  supports = match beam.holding {
    :pin_and_roller => "{beam.a}.{beam.b}"
    :wall_at_left => "L"
    :wall_at_right => "R"
  }

  text = "{beam.length}.{supports}x{loads}x{corners}"
  if couples.is_empty() { text } else { "{text}x{couples}" }
}

pub fn decode(text: Str) -> Beam? {
  lists = text.split('x').list()
  [frame, forces, outline, ..] = lists else return none
  if lists.size > 4 or lists.get(3) == "" { return none }
  (size, supports) = frame.cut('.')
  length = try read_position(size)
  (holding, a, b) = try read_supports(try supports, length)

  var loads = List<PointLoad>(), corners = List<Corner>(), couples = List<Couple>()
  for (at, force) in try read_pairs(forces) {
    loads.push(PointLoad { at, force: try Force.of(force) })
  }

  for (at, height) in try read_pairs(outline) {
    corners.push(Corner { at, intensity: try Intensity.of(height) })
  }

  for (at, torque) in try read_pairs(lists.get(3) else "") {
    couples.push(Couple { at, torque: try Torque.of(torque) })
  }

  if not can_stand(length, holding, a, b, loads, corners, couples) { return none }
  Beam { length, holding, a, b, loads, corners, couples }
}

fn read_supports(text: Str, length: Position) -> (Holding, Position, Position)? {
  if text == "L" { return (:wall_at_left, 0, length) }
  if text == "R" { return (:wall_at_right, 0, length) }
  (a, b) = text.cut('.')
  (:pin_and_roller, try read_position(a), try read_position(try b))
}

fn read_position(text: Str) -> Position? { Position.of(try text.to_int()) }

fn read_pairs(text: Str) -> List<(Position, Int)>? {
  numbers = try read_numbers(text)
  var pairs = List<(Position, Int)>()
  for pair in numbers.chunks(2) { pairs.push((try Position.of(pair[0]), try pair.get(1))) }
  pairs
}

fn read_numbers(text: Str) -> List<Int>? {
  var numbers = List<Int>()
  if text.is_empty() { return numbers }
  for piece in text.split('.') { numbers.push(try piece.to_int()) }
  numbers
}
