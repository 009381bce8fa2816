// What the pointer is aimed at in the beam's figure, and picking that up.
import ../bench
import ../dragging
import ../focus
import ./frame { Point }
import ./scene { Scene }
import ./targets { Target, target_at }

// This is in the figure's own pixels.
var pointer: Point? = none

// A press first enters any number that's being typed, which may move the part that it landed on. So
// it takes what was under the pointer when the figure was last on the screen.
var aimed: Target? = none

pub live hovered = if dragging.held_part is none { @aimed } else { none }

pub fn move(scene: Scene, event: PointerEvent) {
  @pointer = Point { x: event.x, y: event.y } * (scene.frame.width / event.width)
  aim(scene)
}

pub fn aim(scene: Scene) { @aimed = target_at(scene, bench.beam, @pointer else return) }

pub fn leave() {
  @pointer = none
  @aimed = none
}

pub fn pick_up(scene: Scene, event: PointerEvent) {
  // A finger that lifts leaves the figure, while a mouse may still be resting on it.
  if @pointer is none { move(scene, event) }

  // A key may have removed the target since the last frame.
  match @aimed {
    some(:part(part)) if part.is_on(bench.beam) => dragging.pick_up(part, scene, event)
    some(:plus(ramp)) if ramp + 1 < bench.beam.corners.size => dragging.pull_out(ramp, scene, event)
    else => if dragging.held_part is none { focus.clear() }
  }
}
