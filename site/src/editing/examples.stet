// Beams to start from.
import ../statics/beam { Beam, Corner, PointLoad }

pub const opening = Beam {
  length: 1000,
  a: 150,
  b: 800,
  loads: [PointLoad { at: 300, force: 15_000 }, PointLoad { at: 1000, force: 10_000 }],
  corners: [
    Corner { at: 0, intensity: 40 },
    Corner { at: 400, intensity: 40 },
    Corner { at: 650, intensity: 110 },
    Corner { at: 850, intensity: 110 },
  ],
}
