// A beam as a piece of an address, such as "800.0.600x800.5000x". Its three lists of numbers are
// the length and the supports, the point loads, and the corners. Any couples make a fourth.
import ../statics/beam {
  Beam, Corner, Couple, Force, Intensity, PointLoad, Position, Torque, can_stand,
}

pub fn encode(beam: Beam) -> Text {
  loads = beam.loads.map(load => "{load.at}.{load.force}").join(".")
  corners = beam.corners.map(corner => "{corner.at}.{corner.intensity}").join(".")
  couples = beam.couples.map(couple => "{couple.at}.{couple.torque}").join(".")
  text = "{beam.length}.{beam.a}.{beam.b}x{loads}x{corners}"
  if couples.is_empty() { text } else { "{text}x{couples}" }
}

pub fn decode(text: Str) -> Beam? {
  lists = text.split('x').list()
  [frame, forces, outline, ..] = lists else return none
  if lists.size > 4 or lists.get(3) == "" { return none }
  sizes = try read_numbers(frame)
  [first, second, third] = sizes else return none
  (length, a, b) = (try Position.of(first), try Position.of(second), try Position.of(third))

  var loads = List<PointLoad>(), corners = List<Corner>(), couples = List<Couple>()
  for (at, force) in try read_pairs(forces) {
    loads.push(PointLoad { at, force: try Force.of(force) })
  }

  for (at, height) in try read_pairs(outline) {
    corners.push(Corner { at, intensity: try Intensity.of(height) })
  }

  for (at, torque) in try read_pairs(lists.get(3) else "") {
    couples.push(Couple { at, torque: try Torque.of(torque) })
  }

  if not can_stand(length, a, b, loads, corners, couples) { return none }
  Beam { length, a, b, loads, corners, couples }
}

fn read_pairs(text: Str) -> List<(Position, Int)>? {
  numbers = try read_numbers(text)
  var pairs = List<(Position, Int)>()
  for pair in numbers.chunks(2) { pairs.push((try Position.of(pair[0]), try pair.get(1))) }
  pairs
}

fn read_numbers(text: Str) -> List<Int>? {
  var numbers = List<Int>()
  if text.is_empty() { return numbers }
  for piece in text.split('.') { numbers.push(try piece.to_int()) }
  numbers
}
