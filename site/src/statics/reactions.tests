import ../editing/examples { corner, couple, load }
import ./beam { Holding }
import ./model
import ./samples { AnyBeam }

fn kilonewtons(beam: Beam) -> (F64, F64) {
  found = Reactions.of(beam)
  (found.at(:a).to_float() / 1000.0, found.at(:b).to_float() / 1000.0)
}

test "the nearer support takes more of a point load" {
  expect kilonewtons(Beam { length: 800, a: 0, b: 800, loads: [load(200, 20)] }) == (15.0, 5.0)
}

test "a triangle puts two thirds of its weight on its tall side" {
  beam = Beam { length: 600, a: 0, b: 600, corners: [corner(0, 0), corner(600, 12)] }
  expect kilonewtons(beam) == (12.0, 24.0)
}

test "a step in the outline weighs nothing itself" {
  corners: List<beam.Corner> = [corner(0, 2), corner(200, 2), corner(200, 6), corner(400, 6)]
  expect kilonewtons(Beam { length: 400, a: 0, b: 400, corners }) == (6.0, 10.0)
}

test "a load on an overhang makes the far support pull down" {
  beam = Beam { length: 500, a: 0, b: 200, loads: [load(500, 10)] }
  expect kilonewtons(beam) == (-15.0, 25.0)
  expect Reactions.of(beam).pulls_down(:a) and not Reactions.of(beam).pulls_down(:b)
}

test "a support that carries exactly nothing isn't flagged" {
  beam = Beam { length: 900, a: 0, b: 600, corners: [corner(0, 0), corner(900, 7)] }
  expect kilonewtons(beam) == (0.0, 31.5)
  expect not Reactions.of(beam).pulls_down(:a)
}

test "a couple is held by equal and opposite forces, wherever it stands" {
  beam = Beam { length: 800, a: 100, b: 700, couples: [couple(each(0, 100, 200, 800), 12)] }
  expect kilonewtons(beam) == (2.0, -2.0) and Reactions.of(beam).pulls_down(:b)
}

test "a wall takes the whole weight, and turns against the loads" {
  beam = Beam { length: 300, holding: :wall_at_left, a: 0, b: 300, loads: [load(200, 10)] }
  (left, right) = (Reactions.of(beam), Reactions.of(Beam { ..beam, holding: :wall_at_right }))
  expect (left.at(:wall).to_float(), left.moment().to_float()) == (10_000.0, 2_000_000.0)
  expect (right.at(:wall).to_float(), right.moment().to_float()) == (10_000.0, -1_000_000.0)
}

fn light_supports(beam: Beam) -> List<Support> {
  Support.all.filter(support => Reactions.of(beam).is_light(support))
}

// The loads stand right on the supports, so these are the reactions, in newtons.
fn carrying(at_a: Int, at_b: Int) -> Beam {
  loads: List<PointLoad> = [PointLoad { at: 0, force: at_a }, PointLoad { at: 600, force: at_b }]
  Beam { length: 600, a: 0, b: 600, loads }
}

test "a support is light up to exactly a twentieth of the other, whichever way each acts" {
  (small, large) = (each(1, -1), each(100_000, -100_000))
  for newtons in [0, 1, 5000] {
    expect light_supports(carrying(small * newtons, large)) == [:a]
    expect light_supports(carrying(large, small * newtons)) == [:b]
  }

  expect light_supports(carrying(small * 5001, large)).is_empty()
  expect light_supports(carrying(large, small * 5001)).is_empty()
}

test "nothing is light if neither support carries anything, or if there's a wall" {
  expect light_supports(carrying(0, 0)).is_empty()
  holding = each(Holding.wall_at_left, Holding.wall_at_right)
  expect light_supports(Beam { ..carrying(0, each(0, 1000)), holding }).is_empty()
}

test "the light support is the plain model's, wherever floats can tell" (sample: AnyBeam) {
  beam = sample.beam()
  if beam.has_wall() {
    expect light_supports(beam).is_empty()
    return
  }

  (at_a, at_b) = model.reactions(beam)
  for (support, own, other) in [(Support.a, at_a, at_b), (Support.b, at_b, at_a)] {
    spare = other.abs() / 20.0 - own.abs()
    if spare.abs() > 1e-4 { expect light_supports(beam).has(support) == (spare > 0.0) }
  }
}
