// The place where someone is looking inside the beam, by pointing at a diagram.
import ./bench
import ./drawing/frame { Frame }
import ./editing/parts { position_step }
import ./statics/cut { Cut }

var wanted: Int? = none

// The beam may have been shortened since the place was chosen.
pub live position = @wanted.map(cm => cm.clamp(0, bench.beam.length))
pub live cut = @position.map(cm => Cut.through(bench.analysis, cm))

// A break between stretches draws the cut to it, since it needn't be at a round position.
pub fn point_at(frame: Frame, x: F64) {
  near = bench.analysis.stretches.first_where(stretch => (frame.x(stretch.to) - x).abs() < 4.0)
  steps = (frame.cm(x) / F64(position_step)).round().to_int_clamped(0, frame.length)
  @wanted = if near is some(stretch) { Int(stretch.to) } else { steps * position_step }
}

pub fn step(steps: Int) {
  @wanted = if @position is some(cm) { cm + steps * position_step } else { bench.beam.length / 2 }
}

pub fn clear() { @wanted = none }
