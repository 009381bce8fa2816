// Numbers that are written on a figure, where there may not be room for them all.
import ./frame { Point }

pub data Label { text: Text, center: Point, is_strong: Bool = false }

const line_height = 15.0

fn Label.half_width(self) -> F64 { F64(@text.char_count()) * 3.7 + 3.0 }

fn Label.touches(self, other: Label) -> Bool {
  gap = @center - other.center
  gap.x.abs() < @half_width() + other.half_width() and gap.y.abs() < line_height
}

// Moves each label in from the edges, and leaves out any that would cover an earlier one.
fn arranged(wanted: [Label], width: F64) -> List<Label> {
  var placed = List<Label>()
  for label in wanted {
    x = label.center.x.clamp(label.half_width(), width - label.half_width())
    moved = Label { ..label, center: Point { ..label.center, x } }
    if not placed.any(other => other.touches(moved)) { placed.push(moved) }
  }

  placed
}

pub view Labels(wanted: List<Label>, width: F64) {
  for i, label in arranged(wanted, width) key i {
    <text class="label" class.strong={label.is_strong} x={label.center.x} y={label.center.y}>
      {label.text}
    </text>
  }
}

test "a label gives way to an earlier one, even after it's moved in from the edge" {
  wanted = [("first", 30.0), ("second", -50.0), ("third", 90.0)].map(((text, x)) => Label {
    text,
    center: Point { x, y: 0.0 },
  })

  expect arranged(wanted, 200.0).map(label => label.text) == ["first", "third"]
}
