// Draws what has been given its place.
import ../shapes { knob_edge }
import ./label { Label }
import ./stepping { arranged }

pub view Labels(wanted: List<Label>, width: F64) {
  shown = arranged(wanted, width)

  for i, label in shown key i {
    knob = label.points_to else continue
    from = label.area().nearest_to(knob)
    rim = knob + (from - knob) * (knob_edge / from.distance_to(knob))
    <path class="leader" d="M{from.pair()} L{rim.pair()}"/>
  }
  for i, label in shown key i {
    <text class="label" class.strong={label.is_strong} x={label.center.x} y={label.center.y}>
      {label.text}
    </text>
  }
}
