// Which labels are left out, where there isn't room for them all.
import ../frame { Point }
import ./area { Area }
import ./label { Label }

// Moves each label in from the figure's edges. Then it's none if it would cover what's `taken`, an
// essential label or an earlier one.
pub fn thinned(wanted: [Label], taken: [Area], width: F64) -> List<Label?> {
  inside = wanted.map(label => label.within(width))
  var used = taken + inside.filter(label => label.is_essential).map(label => label.area())
  var shown = List<Label?>()
  for label in inside {
    fits = label.area().is_clear_of(used)
    shown.push(if fits or label.is_essential { label } else { none })
    if fits { used.push(label.area()) }
  }

  shown
}

test "a label gives way to an earlier one, even after it's moved in from the edge" {
  wanted = [("first", 30.0), ("second", -50.0), ("third", 90.0)].map(((text, x)) => Label {
    text,
    center: Point { x, y: 0.0 },
  })

  expect thinned(wanted, [], 200.0).filter_map(label => label?.text) == ["first", "third"]
}
