// The place where someone is looking inside the beam, by pointing at a diagram.
import ./bench
import ./drawing/cut_stops { Direction }
import ./drawing/frame { Frame }
import ./statics/cut { Cut }

var wanted: Int? = none

// The beam may have been shortened since the place was chosen.
pub live position = @wanted.map(cm => cm.clamp(0, bench.beam.length))
pub live cut = @position.map(cm => Cut.through(bench.analysis, cm))

pub fn point_at(frame: Frame, x: F64) {
  @wanted = cut_stops.under_pointer(bench.analysis, frame, x)
}

pub fn step(direction: Direction) {
  @wanted =
    @position.map(cm => cut_stops.next(bench.analysis, cm, direction)) else (bench.beam.length / 2)
}

pub fn clear() { @wanted = none }
