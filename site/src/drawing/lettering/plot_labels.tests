import ../../statics/model
import ../../statics/samples { AnyBeam, is_close }
import ../crowds { Width }
import ../frame { Frame }
import ../plot { Axis }

fn value_of(label: Label) -> F64? { label.text.replace("−", "-").replace("≈", "").to_float() }

// The model is read on both sides of every centimeter, so this knows nothing of stretches.
test "the highest and the lowest shear are written whole, each at a place that has it" (
  sample: AnyBeam,
  width: Width,
) {
  beam = sample.beam()
  analysis = Analysis.of(beam)
  frame = Frame { width: F64(width), length: beam.length }
  plot = Plot { quantity: :shear, frame, axis: Axis.around(:shear, analysis.stretches) }
  shown = for_shear(plot, analysis)
  readings = List.filled_by(beam.length, cm => cm).flat_map(cm => [
    (frame.x(cm), model.shear(beam, F64(cm)) / 1000.0),
    (frame.x(cm + 1), model.shear(beam, F64(cm + 1) - 1e-9) / 1000.0),
  ])

  for sign in [1.0, -1.0] {
    most = readings.map(((_, shear)) => shear * sign).max() else 0.0
    if most < 1e-6 { continue }
    places = readings.filter(((_, shear)) => is_close(shear * sign, most)).map(((x, _)) => x)
    expect shown.any(
      label => value_of(label) is some(value)
        and is_close(value * sign, most, within: 0.00501)
        and (label.center.y < plot.zero_y()) == (sign > 0.0)
        and places.any(x => (x - label.center.x).abs() <= label.area().reach.x)
        and shown.count(other => other.area().touches(label.area())) == 1
    )
  }
}
