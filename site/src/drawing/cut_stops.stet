// The places where the cut can stop: the round positions, and the breaks between stretches.
import ../editing/parts { position_step }
import ../statics/analysis { Analysis }
import ../statics/beam { Position }
import ./frame { Frame }

pub type Direction = left | right

pub fn breaks(analysis: Analysis) -> List<Int> {
  [0] + analysis.stretches.map(stretch => Int(stretch.to))
}

// The nearest break draws the cut to it, since it needn't be at a round position.
pub fn under_pointer(analysis: Analysis, frame: Frame, x: F64) -> Int {
  nearest = breaks(analysis).min_by(cm => (frame.x(cm) - x).abs())
  if nearest is some(cm) and (frame.x(cm) - x).abs() < 4.0 { return cm }
  (frame.cm(x) / F64(position_step)).round().to_int_clamped(0, frame.length) * position_step
}

pub fn next(analysis: Analysis, cm: Position, direction: Direction) -> Int {
  // A key always moves the cut, and never past a place where the pointer could put it.
  spec low = if direction == :left { result } else { cm }
  spec high = if direction == :left { cm } else { result }
  claim low < high
  claim result % position_step == 0 or any stretch in analysis.stretches { stretch.to == result }
  claim every passed in low + 1..high { passed % position_step != 0 }
  claim every stretch in analysis.stretches { not (low < stretch.to < high) }

  step = if direction == :left { -1 } else { 1 }
  stops = breaks(analysis)
  var place = cm + step
  while place % position_step != 0 and not stops.has(place) {
    // It has gone the right way, and has passed no stop so far.
    invariant if direction == :left { place < cm } else { cm < place }
    invariant every passed in min(cm, place) + 1..max(cm, place) {
      passed % position_step != 0 and not stops.has(passed)
    }

    place += step
  }

  place
}
