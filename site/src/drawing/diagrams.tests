import test_tabs { BrowserTab, css, open_tab }
import ../testing/beams { lifting_b, straight_turn, tied_crest }
import ../testing/readers { direction_of, points_of }

with test_tabs

// How far along the drawn beam the middle of each match is, in thousandths of its length.
fn places(tab: BrowserTab, selector: Str) -> List<F64> {
  beam = tab.bounding_box(css(".beam"))
  tab.bounding_boxes(css(selector))
    .map(box => ((box.x + box.width / 2.0 - beam.x) / beam.width * 1000.0).round())
}

test "the marks stand under the right places on the beam" {
  tab = open_tab("/")
  expect places(tab, "#moment .peak") == [429.0]
  expect places(tab, "#shear .zero") == [429.0]
  expect places(tab, "#moment .turn") == [167.0, 729.0]
  expect places(tab, "#moment .bend-sagging") == [448.0]
}

test "each place that ties is marked, on its own side of the axis" {
  tab = open_tab(tied_crest)
  expect places(tab, "#moment .peak") == [222.0, 667.0]
  expect tab.texts(css("#moment .strong")) == ["greatest 4", "greatest −4"]
  on_axis = tab.bounding_box(css("#moment .turn"))
  above = tab.bounding_boxes(css("#moment .peak"))
    .map(box => on_axis.y + on_axis.height / 2.0 - box.y - box.height / 2.0)
  expect above[0] > 40.0 and (above[0] + above[1]).abs() < 0.1
}

// How much of the beam a mark runs along, in thousandths. Its round ends aren't counted.
fn extent(tab: BrowserTab, selector: Str) -> F64 {
  mark = tab.bounding_box(css(selector))
  ((mark.width - mark.height) / tab.bounding_box(css(".beam")).width * 1000.0).round()
}

test "a level peak and a straight turn are marked all the way along" {
  tab = open_tab("/?beam=600.0.600x200.5000.400.5000x")
  expect places(tab, "#moment .peak") == [500.0] and extent(tab, "#moment .peak") == 333.0
  tab.visit(straight_turn)
  expect places(tab, "#moment .turn") == [500.0] and extent(tab, "#moment .turn") == 333.0
}

test "when B pulls down, both figures flag it and not A" {
  tab = open_tab(lifting_b)
  expect tab.texts(css(".trestle.pulls text")) == ["B"]
  expect tab.texts(css(".reaction.pulls text")) == ["pulls down", "20 kN"]
  expect places(tab, ".reaction.pulls polygon") == [1000.0]
  expect places(tab, "#shape .pulls") == [1000.0]
}

test "the diagrams give their values at each break" {
  tab = open_tab("/")
  expect tab.texts(css("#shear .label"))
    == ["4.294 m", "10", "−6", "26.29", "20.29", "5.29", "1.29", "−17.46", "−33.96", "15.5"]
  expect tab.texts(css("#moment .label"))
    == ["greatest 33.93", "1.673 m", "7.288 m", "−4.5", "30.44", "17.18", "−21.38", "−15"]
}

test "sagging is drawn above the axis until the diagram is flipped" {
  tab = open_tab("/")
  expect tab.bounding_box(css(".peak")).y < tab.bounding_boxes(css("#moment .turn"))[0].y
  tab.click("Draw sagging downward")
  expect tab.bounding_box(css(".peak")).y > tab.bounding_boxes(css("#moment .turn"))[0].y
}

test "the bent beam rests on its supports, and sags between its turns" {
  tab = open_tab("/")
  expect places(tab, "#shape .prop") == [150.0, 800.0]
  expect places(tab, "#shape .turn") == [167.0, 729.0]
  expect tab.texts(css("#shape text")) == ["arching", "sagging", "arching"]
  sag = tab.bounding_box(css("#shape .bend-sagging polyline"))
  expect sag.y + sag.height > tab.bounding_boxes(css("#shape .prop"))[0].y + 15.0
}

// The heights of a shape's points, measured up from the first of them.
fn heights(tab: BrowserTab, selector: Str) -> List<F64> {
  points = points_of(tab, selector)
  points.map(point => points[0].y - point.y)
}

// This is a diving board, whose shear is −20 kN between its supports and 10 kN beyond them.
const board = "/?beam=600.0.200x600.10000x"

test "the shear is drawn from end to end, to a scale that fills its figure" {
  tab = open_tab(board)
  drawn = heights(tab, "#shear .area")
  (first, last) = (drawn[1], drawn[drawn.size - 2])
  expect 28.0 < last <= 36.0 and (first + 2.0 * last).abs() < 0.05
  tab.visit("/")
  expect places(tab, "#shear .area") == [500.0]

  // Every fourth point ends a stretch, and the opening beam's last stretch has a shear of 10 kN.
  ends = heights(tab, "#shear .area").chunks(4).list().map(points => points[0])
  kilonewtons = ends.map(end => (10.0 * end / ends[ends.size - 1]).to_fixed(0))
  expect kilonewtons == ["0", "-6", "20", "1", "-17", "-34", "10", "10"]
}

test "each arrow points the way that its force acts" {
  tab = open_tab(board)
  expect direction_of(tab, ".load") == "down"
  expect direction_of(tab, ".reaction.pulls polygon") == "down"
  expect direction_of(tab, ".reaction:not(.pulls) polygon") == "up"
  expect places(tab, ".reaction polygon") == [0.0, 333.0] and places(tab, ".load") == [1000.0]
}

test "a jump is an upright line, and each peak is marked on its own side of it" {
  tab = open_tab("/?beam=600.0.600xxx300.12000")
  expect places(tab, "#moment .peak") == [500.0, 500.0] and places(tab, "#moment .turn") == [500.0]
  expect places(tab, "#moment .area") == [250.0, 750.0]
  (sagging, arching) =
    (tab.bounding_box(css("#moment .bend-sagging")), tab.bounding_box(css("#moment .bend-arching")))
  marks = tab.bounding_boxes(css("#moment .peak")).map(box => box.y + box.height / 2.0)
  expect (marks[0] - sagging.y).abs() < 2.0 and (marks[1] - arching.y - arching.height).abs() < 2.0
  expect tab.texts(css("#moment .strong")) == ["greatest 6", "greatest −6"]
  expect places(tab, "#moment .strong")[0] < 500.0 < places(tab, "#moment .strong")[1]

  // This jumps from 19 to 25 at 1 m, without leaving the sagging side.
  tab.visit("/?beam=600.0.600xx0.80.600.80x100.-6000")
  xs = points_of(tab, "#moment .area").map(point => point.x)
  drawn = heights(tab, "#moment .area")
  expect xs[4] == xs[5] and (drawn[5] / drawn[4] - 25.0 / 19.0).abs() < 0.01
}

test "the bent shape leaves a wall level, and is lowest at the free end" {
  tab = open_tab("/?beam=300.Lx300.10000x0.40.300.40")
  for wall in ["Wall at left", "Wall at right"] {
    tab.click(wall)
    drawn = heights(tab, "#shape .bend-arching polyline")
    from_wall = if wall == "Wall at left" { drawn } else { drawn.reversed() }
    drops = from_wall.map(rise => from_wall[0] - rise)
    expect drops.is_sorted() and drops[1] < 0.03 and drops[drops.size - 1] > 35.0
    expect (places(tab, "#shape .prop")[0] < 0.0) == (wall == "Wall at left")
  }
}

test "the lowest shear has its number, though another is close by" {
  tab = open_tab("/?beam=1000.0.1000x950.20000x0.200.1000.200")
  tab.resize(each(1366, 390), 800)
  expect tab.texts(css("#shear .label")).has("−119")
  beam = tab.bounding_box(css(".beam"))
  for (text, end) in [("101", beam.x), ("−119", beam.x + beam.width)] {
    label = tab.bounding_box(css("#shear .label", text: text))
    expect label.x < end < label.x + label.width
  }
}
