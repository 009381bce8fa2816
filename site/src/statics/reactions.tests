import ../editing/examples { corner, couple, load }

fn kilonewtons(beam: Beam) -> (F64, F64) {
  found = Reactions.of(beam)
  (found.at(:a).to_float() / 1000.0, found.at(:b).to_float() / 1000.0)
}

test "the nearer support takes more of a point load" {
  expect kilonewtons(Beam { length: 800, a: 0, b: 800, loads: [load(200, 20)] }) == (15.0, 5.0)
}

test "a triangle puts two thirds of its weight on its tall side" {
  beam = Beam { length: 600, a: 0, b: 600, corners: [corner(0, 0), corner(600, 12)] }
  expect kilonewtons(beam) == (12.0, 24.0)
}

test "a step in the outline weighs nothing itself" {
  corners: List<beam.Corner> = [corner(0, 2), corner(200, 2), corner(200, 6), corner(400, 6)]
  expect kilonewtons(Beam { length: 400, a: 0, b: 400, corners }) == (6.0, 10.0)
}

test "a load on an overhang makes the far support pull down" {
  beam = Beam { length: 500, a: 0, b: 200, loads: [load(500, 10)] }
  expect kilonewtons(beam) == (-15.0, 25.0)
  expect Reactions.of(beam).pulls_down(:a) and not Reactions.of(beam).pulls_down(:b)
}

test "a support that carries exactly nothing isn't flagged" {
  beam = Beam { length: 900, a: 0, b: 600, corners: [corner(0, 0), corner(900, 7)] }
  expect kilonewtons(beam) == (0.0, 31.5)
  expect not Reactions.of(beam).pulls_down(:a)
}

test "a couple is held by equal and opposite forces, wherever it stands" {
  beam = Beam { length: 800, a: 100, b: 700, couples: [couple(each(0, 100, 200, 800), 12)] }
  expect kilonewtons(beam) == (2.0, -2.0) and Reactions.of(beam).pulls_down(:b)
}

test "a wall takes the whole weight, and turns against the loads" {
  beam = Beam { length: 300, holding: :wall_at_left, a: 0, b: 300, loads: [load(200, 10)] }
  (left, right) = (Reactions.of(beam), Reactions.of(Beam { ..beam, holding: :wall_at_right }))
  expect (left.at(:wall).to_float(), left.moment().to_float()) == (10_000.0, 2_000_000.0)
  expect (right.at(:wall).to_float(), right.moment().to_float()) == (10_000.0, -1_000_000.0)
}
