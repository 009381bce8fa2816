import ./changes { held_by }
import ./examples { couple }

fn with_supports(puzzle: Puzzle, a: Int, b: Int) -> Verdict {
  puzzle.judge(Analysis.of(Beam { ..puzzle.start(), a, b }))
}

fn with_loads(puzzle: Puzzle, loads: [(Int, Int)]) -> Verdict {
  puzzle.judge(Analysis.of(Beam {
    ..puzzle.start(),
    loads: loads.map(((at, size)) => load(at, size)),
  }))
}

test "no puzzle starts out solved" (puzzle: Puzzle) {
  expect puzzle.judge(Analysis.of(puzzle.start())) == :unsolved
}

test "each puzzle can be solved in steps that a drag takes" {
  expect with_loads(:plank, [(550, 8)]) == :solved
  expect with_supports(:fair_shares, 200, 600) == :solved
  expect with_supports(:lift, 210, 790) == :solved
  expect with_supports(:no_sag, 300, 800) == :solved
  expect with_loads(:serpent, [(100, 10), (600, 10), (400, -10), (900, -10)]) == :solved
}

test "a near miss doesn't count" {
  expect with_loads(:plank, [(560, 8)]) == :unsolved
  expect with_supports(:lift, 220, 780) == :unsolved
  expect with_supports(:no_sag, 300, 790) == :unsolved
  expect with_supports(:no_sag, 290, 790) == :unsolved
  expect with_supports(:no_sag, 500, 1000) == :unsolved
}

test "lightening a load or moving the wrong part doesn't count" {
  expect with_loads(:plank, [(600, 6)]) == :altered
  expect with_supports(:plank, 50, 260) == :altered
  expect Puzzle.lift.judge(Analysis.of(Beam { length: 1000, a: 0, b: 1000 })) == :altered
}

test "a wall or a couple alters any puzzle, even a couple of nothing" (puzzle: Puzzle) {
  start = puzzle.start()
  walled = held_by(start, each(:wall_at_left, :wall_at_right))
  expect puzzle.judge(Analysis.of(walled)) == :altered
  expect puzzle.judge(Analysis.of(Beam { ..start, couples: [couple(100, 0)] })) == :altered
}
