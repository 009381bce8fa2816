// The vertical scales: how much of each quantity fills the room that it has.
import ../statics/analysis { Analysis }
import ../statics/beam { max_force, max_intensity }

pub data Scales { force: F64, intensity: F64 }

// Each scale leaves some room to spare, so that there's always somewhere to drag to.
pub fn Scales.fitting(analysis: Analysis) -> Scales {
  force = analysis.beam.loads.map(load => load.force.abs()).max() else 0
  intensity = analysis.beam.corners.map(corner => corner.intensity).max() else 0
  Scales {
    force: F64([30_000, 60_000].first_where(room => force < room) else max_force),
    intensity: F64([125, 250].first_where(room => intensity < room) else max_intensity),
  }
}
