// The problem that's on the page, and the steps that Undo and Redo go through.
import extra/undo { History }
import ./address
import ./editing/examples
import ./editing/puzzles { Puzzle }
import ./focus
import ./statics/beam { Beam }

// Undo and Redo bring these back together. Only a change to the beam makes a step, and each
// step has a higher number than any before it.
pub data Problem { beam: Beam, puzzle: Puzzle? = none, step: Int = 0 }

pub var problem = Problem { beam: address.linked_beam() else examples.opening }
var history = History<Problem>.new()
var steps_taken = 0

pub live can_undo = @history.can_undo()
pub live can_redo = @history.can_redo()

pub fn set_beam(beam: Beam) { @problem.beam = beam }
pub fn set_puzzle(puzzle: Puzzle?) { @problem.puzzle = puzzle }

// Makes one step of all that has been set since `before`, unless the beam is the same.
pub fn end_step(before: Problem) {
  if before.beam == @problem.beam { return }
  @history.record(before)
  @steps_taken += 1
  @problem.step = @steps_taken
}

pub fn abandon_step(before: Problem) { go_back_to(Problem { ..@problem, beam: before.beam }) }

pub fn undo() {
  var earlier = copy @problem
  @history.undo(edit earlier)
  go_back_to(earlier)
}

pub fn redo() { @history.redo(edit @problem) }

fn go_back_to(earlier: Problem) {
  if earlier.beam.corners.size < @problem.beam.corners.size { focus.take_from_any_corner() }
  @problem = earlier
}
