import ../editing/link
import ./crowds { Crowd, Width, scene_for }

type Offset = Int where -5 <= it <= 5

test "a press anywhere on a knob takes it, unless another is drawn over it there" (
  crowd: Crowd,
  width: Width,
  right: Offset,
  down: Offset,
) {
  beam = crowd.beam()
  scene = scene_for(beam, F64(width))
  parts = List.filled_by(beam.couples.size, i => Part.couple(i))
    + List.filled_by(beam.loads.size, i => Part.load(i))
    + List.filled_by(beam.corners.size, i => Part.corner(i))
  for i, part in parts {
    point = scene.handle(beam, part) + Point { x: F64(right), y: F64(down) }
    if parts[i + 1..].any(other => scene.handle(beam, other).distance_to(point) <= 8.0) { continue }
    expect target_at(scene, beam, point) == Target.part(part)
  }
}

// The figure is 400 pixels to each 10 m, from 26 pixels in.
fn taken(address: Str, x: F64, y: F64) -> Text {
  beam = link.decode(address) else panic("the link is whole")
  match target_at(scene_for(beam, 452.0), beam, Point { x, y }) {
    some(:part(part)) => part.title()
    some(:plus(_)) => "plus"
    none => "nothing"
  }
}

test "of two parts that are both in reach, the nearer is taken" {
  // The load's knob is at (226, 69), and the corner's is at (246, 68).
  address = "1000.0.50x500.15000x550.100.1000.100"
  expect taken(address, 235.0, 68.0) == "Load 1" and taken(address, 237.0, 68.0) == "Corner 1"
  expect taken(address, 35.0, 178.0) == "Support A" and taken(address, 37.0, 178.0) == "Support B"
  expect taken(address, 226.0, 55.0) == "Load 1" and taken(address, 226.0, 53.0) == "nothing"
}

test "a knob or a letter is taken through an arrow that crosses it" {
  address = "1000.0.1000x500.15000.500.25000.0.-25000x"
  expect taken(address, 226.0, 69.0) == "Load 1" and taken(address, 226.0, 55.0) == "Load 2"
  expect taken(address, 26.0, 169.0) == "Support A" and taken(address, 26.0, 152.0) == "Load 3"
}

test "an arrow keeps the presses on it where it crosses a plus or the shading" {
  address = "1000.0.1000x500.25000x0.50.1000.50"
  expect taken(address, 226.0, 100.0) == "Load 1" and taken(address, 231.0, 100.0) == "plus"
  expect taken(address, 234.0, 120.0) == "Load 1" and taken(address, 240.0, 120.0) == "Spread load"
  expect taken(address, 300.0, 95.0) == "nothing"
}

test "of parts that are drawn on top of each other, the one that shows is taken" {
  address = "1000.490.500x500.15000.500.15000x800.50.800.50"
  expect taken(address, 226.0, 69.0) == "Load 2" and taken(address, 346.0, 100.0) == "Corner 2"
  expect taken(address, 214.0, 169.0) == "Support B" and taken(address, 207.0, 176.0) == "Support A"
}

test "A is taken by its letter while half of that shows beside B" {
  expect taken("1000.0.37xx", 26.0, 169.0) == "Support A"
}
