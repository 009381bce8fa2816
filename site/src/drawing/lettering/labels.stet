// Numbers that are written on a figure, where there may not be room for them all.
import ../frame { Point }
import ../shapes { knob_edge }

// A rectangle, which reaches equally far on each side of its center.
pub data Area { center: Point, reach: Point }

pub fn Area.touches(self, other: Area) -> Bool {
  (gap, reach) = (@center - other.center, @reach + other.reach)
  gap.x.abs() < reach.x and gap.y.abs() < reach.y
}

pub fn Area.is_clear_of(self, others: [Area]) -> Bool { not others.any(other => @touches(other)) }

pub fn Area.between(corner: Point, opposite: Point) -> Area {
  half = (corner - opposite) / 2.0
  Area { center: opposite + half, reach: Point { x: half.x.abs(), y: half.y.abs() } }
}

// A line misses the area if the box around it does, or if all four corners are on one side of it.
pub fn Area.is_crossed_by(self, from: Point, to: Point) -> Bool {
  (along, off) = (to - from, @center - from)
  @touches(Area.between(from, to))
    and (along.x * off.y - along.y * off.x).abs()
      < @reach.x * along.y.abs() + @reach.y * along.x.abs()
}

pub fn Area.nearest_to(self, point: Point) -> Point {
  (low, high) = (@center - @reach, @center + @reach)
  Point { x: point.x.clamp(low.x, high.x), y: point.y.clamp(low.y, high.y) }
}

// Where the area could go between two heights: the nearest clear place to its left and to its
// right, in rows that are 6 pixels apart.
pub fn Area.clear_places(self, taken: [Area], top: F64, bottom: F64, width: F64) -> List<Area> {
  var rows = List
    .filled_by(91, i => @center.y + 6.0 * F64(i - 45))
    .map(y => y.clamp(top + @reach.y, bottom - @reach.y))
  rows.dedup()
  rows
    .flat_map(y => {
      start = Area { ..self, center: Point { ..@center, y } }
      [-1.0, 1.0].map(side => start.slid_clear(taken, side))
    })
    .filter(place => place.reach.x <= place.center.x <= width - place.reach.x)
}

fn Area.slid_clear(self, taken: [Area], side: F64) -> Area {
  var area = self
  while taken.first_where(other => area.touches(other)) is some(other) {
    area.center.x = other.center.x + side * (other.reach.x + @reach.x + 1.0)
  }

  area
}

pub data Label {
  text: Text,
  center: Point,
  is_strong: Bool = false,
  // It's never left out, so whoever makes two of these has to keep them apart.
  is_essential: Bool = false,
  // It steps aside from these if there's room, to the nearer side or else the one that it prefers.
  avoids: List<Area> = [],
  prefers_right: Bool = false,
  // A thin line leads to this knob.
  points_to: Point? = none,
}

pub const line_height = 15.0

fn Label.half_width(self) -> F64 { F64(@text.char_count()) * 3.7 + 3.0 }

pub fn Label.area(self) -> Area {
  Area { center: @center, reach: Point { x: @half_width(), y: line_height / 2.0 } }
}

// Moves the label in from the figure's edges.
pub fn Label.within(self, width: F64) -> Label {
  @at(@center.x.clamp(@half_width(), width - @half_width()))
}

fn Label.at(self, x: F64) -> Label { Label { ..self, center: Point { ..@center, x } } }

fn Label.covers(self, others: [Label?]) -> Bool {
  others.any(slot => slot is some(other) and other.area().touches(@area()))
}

fn Label.obstacles(self) -> List<Area> { @avoids.filter(area => area.touches(@area())) }

// The places just beside whatever is in the label's way, with the best first.
fn Label.sidesteps(self) -> List<Label> {
  sides = if @prefers_right { [1.0, -1.0] } else { [-1.0, 1.0] }
  shifts = @obstacles().flat_map(
    area => sides.map(
      side => area.center.x - @center.x + side * (area.reach.x + @half_width() + 1.0)
    )
  )

  shifts.sorted_by(shift => shift.abs()).map(shift => @at(@center.x + shift))
}

// Leaves out any label that would cover an essential or an earlier one. Labels only step aside
// after that, so that one never takes another's place.
pub fn arranged(wanted: [Label], width: F64) -> List<Label> {
  inside = wanted.map(label => label.within(width))
  var placed: List<Label?> = inside.map(label => if label.is_essential { label } else { none })
  for i, label in inside {
    if not label.covers(placed) { placed[i] = label }
  }

  for i, label in inside {
    as_it_was = placed[i].take()
    steps = label.sidesteps().map(step => step.within(width))
    free = steps.filter(step => step.obstacles().is_empty() and not step.covers(placed))
    placed[i] = free.first() else as_it_was
  }

  placed.filter_map(label => label)
}

pub view Labels(wanted: List<Label>, width: F64) {
  shown = arranged(wanted, width)

  for i, label in shown key i {
    knob = label.points_to else continue
    from = label.area().nearest_to(knob)
    rim = knob + (from - knob) * (knob_edge / from.distance_to(knob))
    <path class="leader" d="M{from.pair()} L{rim.pair()}"/>
  }
  for i, label in shown key i {
    <text class="label" class.strong={label.is_strong} x={label.center.x} y={label.center.y}>
      {label.text}
    </text>
  }
}

test "a label gives way to an earlier one, even after it's moved in from the edge" {
  wanted = [("first", 30.0), ("second", -50.0), ("third", 90.0)].map(((text, x)) => Label {
    text,
    center: Point { x, y: 0.0 },
  })

  expect arranged(wanted, 200.0).map(label => label.text) == ["first", "third"]
}

test "a label steps aside to where there's room, and otherwise stays" {
  center = Point { x: 100.0, y: 0.0 }
  post = Area { center, reach: Point { x: 9.0, y: 50.0 } }
  label = Label { text: "0123456789", center, avoids: [post] }
  other = Label { text: "other", center }.at(30.0)
  expect arranged([label], 200.0) == [label.at(50.0)]
  expect arranged([Label { ..label, prefers_right: true }], 200.0)[0].center.x == 150.0
  expect arranged([label, other], 200.0) == [label.at(150.0), other]
  expect arranged([label, other], 180.0) == [label, other]
}

test "a line crosses an area only if it goes through it" {
  area = Area { center: Point { x: 10.0, y: 0.0 }, reach: Point { x: 4.0, y: 2.0 } }
  ends = [(20.0, 0.0), (20.0, 6.0), (20.0, 7.0), (5.0, 0.0), (0.0, 9.0)]
  expect ends.map(((x, y)) => area.is_crossed_by(Point { x: 0.0, y: 0.0 }, Point { x, y }))
    == [true, true, false, false, false]
}
