// The vertical scales: how much of each quantity fills the room that it has.
import ../statics/analysis { Analysis }
import ../statics/beam { max_force, max_intensity }
import ./plot { Axis }

pub data Scales { force: F64, intensity: F64, shear: Axis, moment: Axis }

// Each scale leaves some room to spare, so that there's always somewhere to drag to.
pub fn Scales.fitting(analysis: Analysis) -> Scales {
  force = analysis.beam.loads.map(load => load.force.abs()).max() else 0
  intensity = analysis.beam.corners.map(corner => corner.intensity).max() else 0
  Scales {
    force: F64([30_000, 60_000].first_where(room => force < room) else max_force),
    intensity: F64([125, 250].first_where(room => intensity < room) else max_intensity),
    shear: roomy(Axis.around(:shear, analysis.stretches)),
    moment: roomy(Axis.around(:moment, analysis.stretches)),
  }
}

// An axis grows in steps, so that a small change moves the curve and not the scale.
fn roomy(axis: Axis) -> Axis {
  Axis { low: -next_step(-axis.low), high: next_step(axis.high) }
}

fn next_step(size: F64) -> F64 {
  if size > 0.0 { F64(2).pow((size.log2() * 3.0).ceil() / 3.0) } else { 0.0 }
}
