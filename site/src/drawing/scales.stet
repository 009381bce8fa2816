// The vertical scales: how much of each quantity fills the room that it has.
import ../statics/analysis { Analysis }
import ../statics/beam { max_force, max_intensity, max_torque }
import ./plot { Axis }

pub data Scales { force: F64, torque: F64, intensity: F64, shear: Axis, moment: Axis, rise: Axis }
pub Scales is vector

// Each scale leaves some room to spare, so that there's always somewhere to drag to.
pub fn Scales.fitting(analysis: Analysis) -> Scales {
  least = Scales {
    force: 0.0,
    torque: 0.0,
    intensity: 0.0,
    shear: Axis {},
    moment: Axis {},
    rise: Axis {},
  }.stretched_for(analysis)

  Scales {
    force: [30_000.0, 60_000.0].first_where(room => least.force < room) else F64(max_force),
    torque: [30_000.0, 60_000.0, 120_000.0, 250_000.0].first_where(room => least.torque < room)
      else F64(max_torque),
    intensity: [150.0, 300.0].first_where(room => least.intensity < room) else F64(max_intensity),
    shear: roomy(least.shear),
    moment: roomy(least.moment),
    rise: roomy(least.rise),
  }
}

// Changes the scales no more than it takes to keep everything in the figures.
pub fn Scales.stretched_for(self, analysis: Analysis) -> Scales {
  beam = analysis.beam
  rises = analysis.deflection.nodes.map(node => node.rise)
  Scales {
    force: max(@force, F64(beam.loads.map(load => load.force.abs()).max() else 0)),
    torque: max(@torque, F64(beam.couples.map(couple => couple.torque.abs()).max() else 0)),
    intensity: max(@intensity, F64(beam.corners.map(corner => corner.intensity).max() else 0)),
    shear: @shear.including(Axis.around(:shear, analysis.stretches)),
    moment: @moment.including(Axis.around(:moment, analysis.stretches)),
    rise: @rise.including(Axis { low: rises.min() else 0.0, high: rises.max() else 0.0 }),
  }
}

// An axis grows in steps, so that a small change moves the curve and not the scale.
fn roomy(axis: Axis) -> Axis {
  Axis { low: -next_step(-axis.low), high: next_step(axis.high) }
}

fn next_step(size: F64) -> F64 {
  if size > 0.0 { F64(2).pow((size.log2() * 3.0).ceil() / 3.0) } else { 0.0 }
}
