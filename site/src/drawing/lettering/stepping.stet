// How a text gets out of the way.
import ../frame { Point }
import ./area { Area }
import ./label { Label }

// Where the area could go between two heights: the nearest clear place to its left and to its
// right, in rows that are 6 pixels apart.
pub fn clear_places(area: Area, taken: [Area], top: F64, bottom: F64, width: F64) -> List<Area> {
  var rows = List
    .filled_by(91, i => area.center.y + 6.0 * F64(i - 45))
    .map(y => y.clamp(top + area.reach.y, bottom - area.reach.y))
  rows.dedup()
  rows
    .flat_map(y => {
      start = Area { ..area, center: Point { ..area.center, y } }
      [-1.0, 1.0].map(side => slid_clear(start, taken, side))
    })
    .filter(place => place.reach.x <= place.center.x <= width - place.reach.x)
}

fn slid_clear(start: Area, taken: [Area], side: F64) -> Area {
  var area = start
  while taken.first_where(other => area.touches(other)) is some(other) {
    area.center.x = other.center.x + side * (other.reach.x + area.reach.x + 1.0)
  }

  area
}

fn covers(label: Label, others: [Label?]) -> Bool {
  others.any(slot => slot is some(other) and other.area().touches(label.area()))
}

fn obstacles(label: Label) -> List<Area> { label.avoids.filter(area => area.touches(label.area())) }

// The places just beside whatever is in the label's way, with the best first.
fn sidesteps(label: Label) -> List<Label> {
  sides = if label.prefers_right { [1.0, -1.0] } else { [-1.0, 1.0] }
  shifts = obstacles(label).flat_map(
    area => sides.map(
      side => area.center.x - label.center.x + side * (area.reach.x + label.area().reach.x + 1.0)
    )
  )

  shifts.sorted_by(shift => shift.abs()).map(shift => label.at(label.center.x + shift))
}

// Leaves out any label that would cover an essential or an earlier one. Labels only step aside
// after that, so that one never takes another's place.
pub fn arranged(wanted: [Label], width: F64) -> List<Label> {
  inside = wanted.map(label => label.within(width))
  var placed: List<Label?> = inside.map(label => if label.is_essential { label } else { none })
  for i, label in inside {
    if not covers(label, placed) { placed[i] = label }
  }

  for i, label in inside {
    as_it_was = placed[i].take()
    steps = sidesteps(label).map(step => step.within(width))
    free = steps.filter(step => obstacles(step).is_empty() and not covers(step, placed))
    placed[i] = free.first() else as_it_was
  }

  placed.filter_map(label => label)
}

test "a label gives way to an earlier one, even after it's moved in from the edge" {
  wanted = [("first", 30.0), ("second", -50.0), ("third", 90.0)].map(((text, x)) => Label {
    text,
    center: Point { x, y: 0.0 },
  })

  expect arranged(wanted, 200.0).map(label => label.text) == ["first", "third"]
}

test "a label steps aside to where there's room, and otherwise stays" {
  center = Point { x: 100.0, y: 0.0 }
  post = Area { center, reach: Point { x: 9.0, y: 50.0 } }
  label = Label { text: "0123456789", center, avoids: [post] }
  other = Label { text: "other", center }.at(30.0)
  expect arranged([label], 200.0) == [label.at(50.0)]
  expect arranged([Label { ..label, prefers_right: true }], 200.0)[0].center.x == 150.0
  expect arranged([label, other], 200.0) == [label.at(150.0), other]
  expect arranged([label, other], 180.0) == [label, other]
}
