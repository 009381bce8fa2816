// Draws what has been given its place.
import ../shapes { knob_edge }
import ./label { Label }
import ./words { Words }

pub view Labels(labels: List<Label>) {
  for i, label in labels key i {
    knob = label.points_to else continue
    from = label.area().nearest_to(knob)
    rim = knob + (from - knob) * (knob_edge / from.distance_to(knob))
    <path class="leader" d="M{from.pair()} L{rim.pair()}"/>
  }
  for i, label in labels key i {
    <text class="label" class.strong={label.is_strong} x={label.center.x} y={label.center.y}>
      {label.text}
    </text>
  }
}

// Strong words look as a load's label does.
pub view Written(words: Words, is_strong: Bool = false) {
  for i, (phrase, middle) in words.phrases() key i {
    <text
      class.label={is_strong}
      class.strong={is_strong}
      x={middle.x}
      y={middle.y}
      style.font-size="{words.size}px"
    >
      {phrase}
    </text>
  }
}
