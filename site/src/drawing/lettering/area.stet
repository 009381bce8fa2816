// The room that a text or a shape takes.
import ../frame { Point }

// A rectangle, which reaches equally far on each side of its center.
pub data Area { center: Point, reach: Point }

pub fn Area.touches(self, other: Area) -> Bool {
  (gap, reach) = (@center - other.center, @reach + other.reach)
  gap.x.abs() < reach.x and gap.y.abs() < reach.y
}

pub fn Area.is_clear_of(self, others: [Area]) -> Bool { not others.any(other => @touches(other)) }

pub fn Area.between(corner: Point, opposite: Point) -> Area {
  half = (corner - opposite) / 2.0
  Area { center: opposite + half, reach: Point { x: half.x.abs(), y: half.y.abs() } }
}

// A line misses the area if the box around it does, or if all four corners are on one side of it.
pub fn Area.is_crossed_by(self, from: Point, to: Point) -> Bool {
  (along, off) = (to - from, @center - from)
  @touches(Area.between(from, to))
    and (along.x * off.y - along.y * off.x).abs()
      < @reach.x * along.y.abs() + @reach.y * along.x.abs()
}

pub fn Area.nearest_to(self, point: Point) -> Point {
  (low, high) = (@center - @reach, @center + @reach)
  Point { x: point.x.clamp(low.x, high.x), y: point.y.clamp(low.y, high.y) }
}

test "a line crosses an area only if it goes through it" {
  area = Area { center: Point { x: 10.0, y: 0.0 }, reach: Point { x: 4.0, y: 2.0 } }
  ends = [(20.0, 0.0), (20.0, 6.0), (20.0, 7.0), (5.0, 0.0), (0.0, 9.0)]
  expect ends.map(((x, y)) => area.is_crossed_by(Point { x: 0.0, y: 0.0 }, Point { x, y }))
    == [true, true, false, false, false]
}
