// The beam and the puzzle that are on the page, and the only ways to change them.
import extra/undo { History }
import ./address
import ./drawing/frame { Point }
import ./drawing/scales { Scales }
import ./drawing/scene { Scene }
import ./editing/changes { Outcome }
import ./editing/drag { Drag }
import ./editing/examples { Example }
import ./editing/parts { Part }
import ./editing/puzzles { Puzzle }
import ./focus
import ./statics/analysis { Analysis }
import ./statics/beam { Beam }
import ./statics/stretch { stretches_of }
import ./warnings

const settling_ms = 260.0

// Undo and Redo bring these back together. Only a change to the beam makes a step, and each
// step has a higher number than any before it.
data Problem { beam: Beam, puzzle: Puzzle? = none, step: Int = 0 }

// `before` differs from the drag's own start if the press made the part that it holds. `making`
// is how that went, and its remark is only given if the part is let go without having been pulled
// anywhere.
data Hold { drag: Drag, pointer: Int, before: Problem, making: Outcome? }

var problem = Problem { beam: address.linked_beam() else examples.opening }
var hold: Hold? = none
var history = History<Problem>.new()
var steps_taken = 0

// The scales that the last drag ended with, and the share of them that's still in use.
var fading: (Scales, F64)? = none

pub live beam = @problem.beam
pub live puzzle = @problem.puzzle
pub live analysis = Analysis.of(@beam)
pub live held_part = @hold?.drag.part
pub live stretches_before_drag = @hold.map(held => stretches_of(held.before.beam))
pub live can_undo = @history.can_undo()
pub live can_redo = @history.can_redo()

// The scales keep still during a drag, so that the diagrams are seen to grow and shrink.
pub live scales = (@hold?.drag.scene.scales else resting_scales()).stretched_for(@analysis)

fn resting_scales() -> Scales {
  fitted = Scales.fitting(@analysis)
  (earlier, share) = @fading else return fitted
  fitted + (earlier - fitted) * share
}

action settle_from(earlier: Scales) {
  restart if running

  if Window.matches_media("(prefers-reduced-motion: reduce)") { return }
  @fading = (earlier, 1.0)
  began = await Window.next_frame()
  while @fading is not none {
    now = await Window.next_frame()
    left = 1.0 - (now - began) / settling_ms
    @fading = if left > 0.0 { (earlier, left * left) } else { none }
  }
}

// These three end any drag first. Otherwise its next move would wipe out what they did.
pub fn change(changed: Beam) {
  let_go()
  if changed != @beam { record(@problem) }
  @problem.beam = changed
}

pub fn step_back() {
  let_go()
  corners = @beam.corners.size
  @history.undo(edit @problem)
  if @beam.corners.size < corners { focus.take_from_any_corner() }
  warnings.withdraw_after(@problem.step)
}

pub fn step_forward() {
  let_go()
  @history.redo(edit @problem)
}

pub fn begin_puzzle(chosen: Puzzle) {
  change(chosen.start())
  @problem.puzzle = chosen
}

pub fn leave_puzzle() { @problem.puzzle = none }

pub fn open_example(example: Example) {
  change(example.beam())
  leave_puzzle()
}

pub fn apply(outcome: Outcome) {
  change(outcome.beam)
  warnings.give(outcome, @problem.step)
}

fn record(before: Problem) {
  @history.record(before)
  @steps_taken += 1
  @problem.step = @steps_taken
}

// Only one part is held at a time, so a second finger does nothing.
pub fn pick_up(
  part: Part,
  start: Beam,
  scene: Scene,
  event: PointerEvent,
  making: Outcome? = none,
) {
  if @hold is not none or event.button != 0 { return }
  drag = Drag { part, start, scene, pressed_at: Point { x: event.client_x, y: event.client_y } }
  @hold = Hold { drag, pointer: event.id, before: @problem, making }
  @problem.beam = start
  focus.give_to(part)
}

pub fn follow(event: PointerEvent) {
  if edit @hold is some(held) and held.pointer == event.id {
    @problem.beam = held.drag.follow(Point { x: event.client_x, y: event.client_y })
    if @beam != held.drag.start { held.making = none }
    focus.give_to(held.drag.part)
  }
}

pub fn is_held_by(event: PointerEvent) -> Bool { @hold?.pointer == event.id }

// A whole drag is one step to undo.
pub fn let_go() {
  held = @hold else return
  if held.before.beam != @beam {
    record(held.before)
    settle_from(@scales)
    if held.making is some(outcome) { warnings.give(outcome, @problem.step) }
  }

  @hold = none
}

pub fn put_back() {
  held = @hold else return
  if held.before.beam.corners.size < @beam.corners.size { focus.take_from_any_corner() }
  @problem.beam = held.before.beam
  let_go()
}

// A button that's released in another window may never be reported.
task let_go_on_leaving {
  loop {
    await Window.wait_for(["blur"])
    let_go()
  }
}
