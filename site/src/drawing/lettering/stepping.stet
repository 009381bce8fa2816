// The two ways in which a text steps aside. One that can say whose it is, by a line or a letter,
// may go far, and chooses among its `clear_places`. A corner's label can't, so it stays by its
// corner with one of its `sidesteps`.
import ../frame { Point }
import ./area { Area }

// This is less than half a line, so that a text can find a gap between two others.
const row_gap = 6.0

// How far apart their centers are when two areas are side by side, with a pixel between them.
fn spacing(area: Area, other: Area) -> F64 { other.reach.x + area.reach.x + 1.0 }

// The places just beside each thing that's in the area's way, with the nearest first. Something
// else may be there.
pub fn sidesteps(area: Area, taken: [Area], prefers_right: Bool) -> List<Point> {
  sides = if prefers_right { [1.0, -1.0] } else { [-1.0, 1.0] }
  shifts = taken
    .filter(other => other.touches(area))
    .flat_map(
      other => sides.map(side => other.center.x - area.center.x + side * spacing(area, other))
    )

  shifts.sorted_by(shift => shift.abs()).map(x => area.center + Point { x, y: 0.0 })
}

// Where the area could go between two heights: in each row, the nearest clear place to its left and
// to its right.
pub fn clear_places(area: Area, taken: [Area], top: F64, bottom: F64, width: F64) -> List<Area> {
  rows(area, top, bottom)
    .flat_map(y => {
      start = Area { ..area, center: Point { ..area.center, y } }
      [-1.0, 1.0].map(side => slid_clear(start, taken, side))
    })
    .filter(place => place.reach.x <= place.center.x <= width - place.reach.x)
}

// The rows are counted up and down from the area's own height, as far as both limits.
fn rows(area: Area, top: F64, bottom: F64) -> List<F64> {
  furthest = max(area.center.y - top, bottom - area.center.y)
  each_way = (furthest / row_gap).ceil().to_int() else panic("a height is finite")
  var heights = List
    .filled_by(2 * each_way + 1, i => area.center.y + row_gap * F64(i - each_way))
    .map(y => y.clamp(top + area.reach.y, bottom - area.reach.y))
  heights.dedup()
  heights
}

fn slid_clear(start: Area, taken: [Area], side: F64) -> Area {
  var area = start
  while taken.first_where(other => area.touches(other)) is some(other) {
    area.center.x = other.center.x + side * spacing(area, other)
  }

  area
}

test "the rows reach both limits, even from a height that's outside them" {
  area = Area {
    center: Point { x: 50.0, y: each(1.0, 301.0, 601.0) },
    reach: Point { x: 9.0, y: 2.0 },
  }

  expect rows(area, 290.0, 310.0) == [292.0, 295.0, 301.0, 307.0, 308.0]
}
