// The beam and the puzzle that are on the page, and the ways to change them other than by a drag.
import ./dragging
import ./editing/changes { Outcome }
import ./editing/examples { Example }
import ./editing/puzzles { Puzzle }
import ./statics/analysis { Analysis }
import ./statics/beam { Beam }
import ./timeline
import ./warnings

pub live beam = timeline.problem.beam
pub live puzzle = timeline.problem.puzzle
pub live analysis = Analysis.of(@beam)

// These three end any drag first. Otherwise its next move would wipe out what they did.
pub fn change(changed: Beam) {
  dragging.let_go()
  before = timeline.problem
  timeline.set_beam(changed)
  timeline.end_step(before)
}

pub fn step_back() {
  dragging.let_go()
  timeline.undo()
  warnings.withdraw_after(timeline.problem.step)
}

pub fn step_forward() {
  dragging.let_go()
  timeline.redo()
}

pub fn apply(outcome: Outcome) {
  change(outcome.beam)
  warnings.give(outcome, timeline.problem.step)
}

pub fn begin_puzzle(chosen: Puzzle) {
  change(chosen.start())
  timeline.set_puzzle(chosen)
}

pub fn leave_puzzle() { timeline.set_puzzle(none) }

pub fn open_example(example: Example) {
  change(example.beam())
  leave_puzzle()
}
