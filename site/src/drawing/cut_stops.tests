import ../statics/samples { AnyBeam }

test "pointing right at an end, a support, a load, a couple or a corner cuts there" (
  sample: AnyBeam,
) {
  beam = sample.beam()
  analysis = Analysis.of(beam)
  frame = Frame { width: 340.0, length: beam.length }
  loaded = beam.loads.map(load => load.at)
    + beam.corners.map(corner => corner.at)
    + beam.couples.map(couple => couple.at)
  for cm in loaded + [0, beam.a, beam.b, beam.length] {
    expect under_pointer(analysis, frame, frame.x(cm)) == cm
  }
}
