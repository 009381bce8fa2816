// Turns the pointer's travel into a changed beam. It always starts from the beam as it was picked
// up, so a part that has been stopped at a limit is still under the pointer when that comes back.
import ../drawing/frame { Point }
import ../drawing/scene { Scene }
import ../statics/beam { Beam }
import ./parts { Part, moved, position_step, resized }

// How many pixels the pointer has to go before the part follows. Without this slack, a hand that
// slides a load sideways would change its size too.
const slack = Point { x: 3.0, y: 9.0 }

pub data Drag {
  part: Part,
  start: Beam,
  scene: Scene,
  pressed_at: Point,
  is_moving: Bool = false,
  is_resizing: Bool = false,
}

pub fn Drag.follow(edit self, pointer: Point) -> Beam {
  travel = pointer - @pressed_at
  if travel.x.abs() > slack.x { @is_moving = true }
  if travel.y.abs() > slack.y { @is_resizing = true }

  target = @scene.handle(@start, @part) + travel
  at = snapped(@scene.frame.cm(target.x), position_step)
  amount = snapped(@scene.amount_at(@part, target.y), @part.amount_step())
  beam = if @is_moving { moved(@start, @part, at) } else { @start }
  if @is_resizing { resized(beam, @part, amount) } else { beam }
}

fn snapped(value: F64, step: Int) -> Int {
  (value / F64(step)).round().to_int_clamped(-1_000_000, 1_000_000) * step
}
