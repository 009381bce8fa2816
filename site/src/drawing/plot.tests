import ../statics/model
import ../statics/samples { AnyBeam, is_close }
import ../statics/stretch { stretches_of }
import ../testing/readers { points_in }

test "each curve follows the plain model between its ends, and stays in the figure" (
  sample: AnyBeam,
  quantity: Quantity,
) {
  beam = sample.beam()
  stretches = stretches_of(beam)
  frame = Frame { width: 896.0, length: beam.length }
  plot = Plot { quantity, frame, axis: Axis.around(quantity, stretches) }
  points = points_in(plot.whole_path(stretches))
  expect points.size == 4 * stretches.size + 2
  for curve in points[1..points.size - 1].chunks(4) {
    // This is the point a quarter of the way along a Bézier curve.
    drawn = (curve[0] * 27.0 + curve[1] * 27.0 + curve[2] * 9.0 + curve[3]) / 64.0
    cm = ((drawn.x - 48.0) / 800.0 * F64(beam.length) * 4.0).round() / 4.0
    value = if quantity == :shear { model.shear(beam, cm) } else { model.moment(beam, cm) }
    expect is_close(drawn.y, plot.y(value * 1e12), within: 0.01)
    expect margin - 0.01 <= drawn.y <= height - margin + 0.01
  }
}
