// Turns the pointer's travel into a changed beam. It always starts from the beam as it was picked
// up, so a part that has been stopped at a limit is still under the pointer when that comes back.
import ../drawing/frame { Point }
import ../drawing/scene { Scene }
import ../drawing/stack { part_underneath }
import ../statics/beam { Beam }
import ./parts { Part, moved, position_step, resized }

pub data Drag {
  part: Part,
  start: Beam,
  scene: Scene,
  pressed_at: Point,
  is_moving: Bool = false,
  is_resizing: Bool = false,
}

pub fn Drag.follow(edit self, pointer: Point) -> Beam {
  travel = pointer - @pressed_at
  slack = slack_for(@part, travel)
  if travel.x < -slack.x and not @is_moving and not @is_resizing { @reach_underneath() }
  if travel.x.abs() > slack.x { @is_moving = true }
  if travel.y.abs() > slack.y { @is_resizing = true }

  target = @scene.handle(@start, @part) + travel
  at = snapped(@scene.frame.cm(target.x), position_step)
  amount = snapped(@scene.amount_at(@part, target.y), @part.amount_step())
  beam = if @is_moving { moved(@start, @part, at) } else { @start }
  if @is_resizing { resized(beam, @part, amount) } else { beam }
}

// A part that covers its left neighbor can't go left itself, so a pull that way is meant for the
// one at the bottom.
fn Drag.reach_underneath(edit self) {
  while part_underneath(@scene, @start, @part) is some(neighbor) { @part = neighbor }
}

// How many pixels the pointer has to go before the part follows. A hand that slides a load sideways
// drifts more the further it goes, and that shouldn't change the load's size.
fn slack_for(part: Part, travel: Point) -> Point {
  drift = if part is :load(_) | :couple(_) { min(travel.x.abs() * 0.2, 30.0) } else { 0.0 }
  Point { x: 3.0, y: 9.0 + drift }
}

fn snapped(value: F64, step: Int) -> Int {
  (value / F64(step)).round().to_int_clamped(-1_000_000, 1_000_000) * step
}
