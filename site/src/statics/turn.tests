import ../editing/examples { corner, couple, load }
import ./beam { Beam, Couple }
import ./model
import ./samples { AnyBeam }
import ./stretch { stretches_of }

// Each turn's ends in micrometers, and the bend that it leads to.
fn turns(beam: Beam) -> List<(Int, Int, Bend)> {
  turns_of(stretches_of(beam)).map(turn => (Int(turn.start()), Int(turn.end()), turn.becomes))
}

// Between the supports, M = 5(x - 2) - x²/2, which is zero at 5 ± √5.
test "one stretch can hold two turns" {
  beam = Beam { length: 1000, a: 200, b: 800, corners: [corner(0, 1), corner(1000, 1)] }
  expect turns(beam) == [
    (2_763_932, 2_763_933, :sagging),
    (7_236_067, 7_236_068, :arching),
  ]
}

test "a moment that only touches zero doesn't turn" {
  beam = Beam { length: 800, a: 200, b: 600, corners: [corner(0, 1), corner(800, 1)] }
  expect turns(beam).is_empty()
}

test "an unloaded overhang doesn't turn" {
  expect turns(Beam { length: 800, a: 200, b: 600, loads: [load(300, 5)] }).is_empty()
}

test "a turn right on the join of two stretches is found once" {
  beam = Beam { length: 400, a: 0, b: 400, loads: [load(100, 5), load(200, 0), load(300, -5)] }
  expect turns(beam) == [(1_999_999, 2_000_001, :arching)]
}

test "a turn can have a straight length in it" {
  beam = Beam {
    length: 600,
    a: 0,
    b: 600,
    loads: [load(100, 2), load(200, -1), load(400, 1), load(500, -2)],
  }

  expect turns(beam) == [(1_999_999, 4_000_001, :arching)]
}

test "the plain model bends the way that the turns say" (sample: AnyBeam) {
  beam = sample.beam()
  found = turns_of(stretches_of(beam))
  var first_bend: Bend? = none
  for cm in 0..beam.length by 25 {
    moment = model.moment(beam, F64(cm))
    if moment.abs() < 1e-3 { continue }
    bend = if moment > 0.0 { Bend.sagging } else { Bend.arching }
    first_bend = first_bend else bend
    expect bend == (found.last_where(turn => turn.to <= 2 * cm * 10_000)?.becomes else first_bend)
  }
}

test "a jump across zero is a turn, and one that only reaches zero isn't" {
  beam = Beam { length: 600, a: 0, b: 600, couples: [couple(200, 12)] }
  expect turns(beam) == [(2_000_000, 2_000_000, :arching)]
  expect turns(Beam { ..beam, couples: [couple(200, -10), couple(400, 10)] }).is_empty()
}

// Just left of 0.01 m, the moment is 0.01 N·m, and a micrometer before that it's still −0.49.
test "a jump is a turn even if the bend on its left is shorter than a micrometer" {
  couples: List<Couple> = [Couple { at: 0, torque: 5000 }, Couple { at: 1, torque: 495_001 }]
  expect turns(Beam { length: 100, a: 0, b: 100, couples })
    == [(9_999, 10_000, :sagging), (10_000, 10_000, :arching)]
}

test "a couple makes a turn exactly when the plain model bends opposite ways beside it" (
  sample: AnyBeam,
) {
  beam = sample.beam()
  for each in beam.couples {
    sides = model.sides(beam, F64(each.at))
    [left, right] = sides else continue
    if min(left.abs(), right.abs()) < 1e-3 { continue }
    x = each.at * 10_000
    expect turns(beam).has((x, x, if right > 0.0 { :sagging } else { :arching }))
      == (left * right < 0.0)
  }
}
