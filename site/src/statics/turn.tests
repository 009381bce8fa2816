import ../editing/examples { corner, load }
import ./beam { Beam }
import ./model
import ./samples { AnyBeam }
import ./stretch { stretches_of }

fn turns(beam: Beam) -> List<Turn> { turns_of(stretches_of(beam)) }

// Between the supports, M = 5(x - 2) - x²/2, which is zero at 5 ± √5.
test "one stretch can hold two turns" {
  beam = Beam { length: 1000, a: 200, b: 800, corners: [corner(0, 1), corner(1000, 1)] }
  expect turns(beam) == [
    Turn { from: 2_763_932, to: 2_763_933, becomes: :sagging },
    Turn { from: 7_236_067, to: 7_236_068, becomes: :arching },
  ]
}

test "a moment that only touches zero doesn't turn" {
  beam = Beam { length: 800, a: 200, b: 600, corners: [corner(0, 1), corner(800, 1)] }
  expect turns(beam).is_empty()
}

test "an unloaded overhang doesn't turn" {
  expect turns(Beam { length: 800, a: 200, b: 600, loads: [load(300, 5)] }).is_empty()
}

test "a turn right on the join of two stretches is found once" {
  beam = Beam { length: 400, a: 0, b: 400, loads: [load(100, 5), load(200, 0), load(300, -5)] }
  expect turns(beam) == [Turn { from: 1_999_999, to: 2_000_001, becomes: :arching }]
}

test "a turn can have a straight length in it" {
  beam = Beam {
    length: 600,
    a: 0,
    b: 600,
    loads: [load(100, 2), load(200, -1), load(400, 1), load(500, -2)],
  }

  expect turns(beam) == [Turn { from: 1_999_999, to: 4_000_001, becomes: :arching }]
}

test "the plain model bends the way that the turns say" (sample: AnyBeam) {
  beam = sample.beam()
  found = turns(beam)
  var first_bend: Bend? = none
  for cm in 0..beam.length by 25 {
    moment = model.moment(beam, F64(cm))
    if moment.abs() < 1e-3 { continue }
    bend = if moment > 0.0 { Bend.sagging } else { Bend.arching }
    first_bend = first_bend else bend
    expect bend == (found.last_where(turn => turn.to <= cm * 10_000)?.becomes else first_bend)
  }
}
