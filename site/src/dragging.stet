// The part that's held, from the press until it's let go or put back.
import ./drawing/frame { Point }
import ./drawing/scene { Scene }
import ./editing/changes { Outcome }
import ./editing/drag { Drag }
import ./editing/parts { Part }
import ./focus
import ./scaling
import ./statics/stretch { stretches_of }
import ./timeline { Problem }
import ./warnings

// `outcome` is what letting go now would give.
data Hold { drag: Drag, pointer: Int, before: Problem, outcome: Outcome }

var hold: Hold? = none

pub live held_part = @hold?.drag.part
pub live scales_before = @hold?.drag.scene.scales
pub live stretches_before = @hold.map(held => stretches_of(held.before.beam))

pub fn pick_up(part: Part, scene: Scene, event: PointerEvent) {
  begin(part, Outcome { beam: timeline.problem.beam }, scene, event)
}

// Makes a ramp's plus into a corner, and picks that up.
pub fn pull_out(ramp: Size, scene: Scene, event: PointerEvent) {
  begin(:corner(ramp + 1), changes.split(timeline.problem.beam, ramp), scene, event)
}

// Only one part is held at a time, so a second finger does nothing.
fn begin(part: Part, outcome: Outcome, scene: Scene, event: PointerEvent) {
  if @hold is not none or event.button != 0 { return }
  drag = Drag { part, start: outcome.beam, scene, pressed_at: place_of(event) }
  @hold = Hold { drag, pointer: event.id, before: timeline.problem, outcome }
  timeline.set_beam(outcome.beam)
  focus.give_to(part)
}

fn place_of(event: PointerEvent) -> Point { Point { x: event.client_x, y: event.client_y } }

pub fn follow(event: PointerEvent) {
  if edit @hold is some(held) and held.pointer == event.id {
    beam = held.drag.follow(place_of(event))

    // A new corner that has been pulled anywhere loses its remark about being rounded.
    if beam != held.outcome.beam { held.outcome = Outcome { beam } }
    timeline.set_beam(beam)
    focus.give_to(held.drag.part)
  }
}

pub fn is_held_by(event: PointerEvent) -> Bool { @hold?.pointer == event.id }

// A whole drag is one step to undo.
pub fn let_go() {
  held = @hold else return
  if held.outcome.beam != held.before.beam {
    timeline.end_step(held.before)
    scaling.settle_from(scaling.scales)
    warnings.give(held.outcome, timeline.problem.step)
  }

  @hold = none
}

pub fn put_back() {
  held = @hold else return
  timeline.abandon_step(held.before)
  @hold = none
}

// A button that's released in another window may never be reported.
task let_go_on_leaving {
  loop {
    await Window.wait_for(["blur"])
    let_go()
  }
}
