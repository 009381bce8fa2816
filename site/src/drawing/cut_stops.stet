// The places where the cut can stop: the round positions, and the breaks between stretches.
import ../editing/parts { position_step }
import ../statics/analysis { Analysis }
import ../statics/beam { Position }
import ./frame { Frame }

pub type Direction = left | right

// A break draws the cut to it, since it needn't be at a round position.
pub fn under_pointer(analysis: Analysis, frame: Frame, x: F64) -> Int {
  near = analysis.stretches.first_where(stretch => (frame.x(stretch.to) - x).abs() < 4.0)
  steps = (frame.cm(x) / F64(position_step)).round().to_int_clamped(0, frame.length)
  if near is some(stretch) { Int(stretch.to) } else { steps * position_step }
}

pub fn next(analysis: Analysis, cm: Position, direction: Direction) -> Int {
  // A key always moves the cut, and never past a place where the pointer could put it.
  spec low = if direction == :left { result } else { cm }
  spec high = if direction == :left { cm } else { result }
  claim low < high
  claim every passed in low + 1..high { passed % position_step != 0 }
  claim every stretch in analysis.stretches { not (low < stretch.to < high) }

  if direction == :left { cm - position_step } else { cm + position_step }
}
