// Helpers for the page tests.
import test_tabs { BoundingBox, BrowserTab, css }

pub const figure = ".beam-figure"

// The point of the figure that's this many meters along a 10 m beam.
pub fn x_at(tab: BrowserTab, meters: F64) -> F64 {
  beam = tab.bounding_box(css(".beam"))
  beam.x - tab.bounding_box(css(figure)).x + beam.width * meters / 10.0
}

// These are heights in the figure, for the opening beam.
pub const support_y = 168.0
pub const first_load_y = 69.0

pub fn point(tab: BrowserTab, meters: F64, y: F64) {
  tab.point_at(css(figure), x_at(tab, meters), y)
}

// Presses at one point and moves to another, without letting go.
pub fn pull(tab: BrowserTab, from: (F64, F64), to: (F64, F64)) {
  point(tab, from.0, from.1)
  tab.pointer_down()
  point(tab, to.0, to.1)
}

pub fn drag(tab: BrowserTab, from: (F64, F64), to: (F64, F64)) {
  pull(tab, from, to)
  tab.pointer_up()
}

pub fn says(tab: BrowserTab, name: Str) -> Text? { tab.attribute(name, "aria-valuetext") }

// The middle of a part's knob, or of a support's letter, in the figure's own pixels.
pub fn grip_of(tab: BrowserTab, name: Str) -> (F64, F64) {
  whole = tab.bounding_box(css(figure))
  box = tab.bounding_box(css(".handle[aria-label='{name}'] :is(.knob, text)"))
  (box.x + box.width / 2.0 - whole.x, box.y + box.height / 2.0 - whole.y)
}

pub type Pointer = mouse | finger

pub fn Pointer.press(self, tab: BrowserTab, at: (F64, F64)) {
  if self == :finger { return tab.finger_down(css(figure), at.0, at.1) }
  tab.point_at(css(figure), at.0, at.1)
  tab.pointer_down()
}

pub fn Pointer.move_to(self, tab: BrowserTab, to: (F64, F64)) {
  if self == :finger { return tab.finger_move(css(figure), to.0, to.1) }
  tab.point_at(css(figure), to.0, to.1)
}

pub fn Pointer.release(self, tab: BrowserTab) {
  if self == :finger { tab.finger_up() } else { tab.pointer_up() }
}

// Drags from a point by a share of the beam's length, and some pixels upward.
pub fn Pointer.slide(self, tab: BrowserTab, from: (F64, F64), share: F64, up: F64 = 0.0) {
  @press(tab, from)
  @move_to(tab, (from.0 + share * tab.bounding_box(css(".beam")).width, from.1 - up))
  @release(tab)
}

// Which way a curved arrow turns, from where its head's tip is and the way that it points. It also
// checks that the arc sweeps that way.
pub fn way_of(tab: BrowserTab, selector: Str) -> Text {
  if tab.count(css("{selector} .head")) == 0 { return "neither" }
  numbers = (tab.attribute(css("{selector} .head"), "points") else "").replace(",", " ")
    .words()
    .list()
    .filter_map(word => word.to_float())
  [outer_x, outer_y, tip_x, tip_y, inner_x, inner_y] = numbers else panic("a head has three points")
  turn = (outer_x - inner_x) * (tip_y - inner_y) - (outer_y - inner_y) * (tip_x - inner_x)
  sweep = (tab.attribute(css("{selector} .arc"), "d") else "").words().list()[7]
  expect (sweep == "1") == (turn > 0.0)
  if turn > 0.0 { "clockwise" } else { "counterclockwise" }
}

pub fn reactions(tab: BrowserTab) -> List<Text> { tab.texts(css("#reactions dd")) }
pub fn notes(tab: BrowserTab) -> List<Text> { tab.texts(css("#reactions .alert")) }
pub fn load_labels(tab: BrowserTab) -> List<Text> { tab.texts(css(".beam-figure .label")) }

// What each warning says, without the cross that dismisses it.
pub fn warnings(tab: BrowserTab) -> List<Text> {
  tab.texts(css(".toast[data-kind=warning]")).map(text => text.replace(" ×", ""))
}

pub const opening_reactions: List<Text> = ["32.29 kN up", "49.46 kN up"]

// These beams are worked out in the tests of the peaks and the turns.
pub const tied_crest = "/?beam=300.0.200x100.1000.300.4000x0.180.100.180"
pub const straight_turn = "/?beam=600.0.600x100.2000.200.-1000.400.1000.500.-2000x"

// This has 10 kN at 4 m left of A, and B is 2 m right of A.
pub const lifting_b = "/?beam=600.400.600x0.10000x"

// A 20 m beam with the most of everything. The point loads and the couples are all at `cm`.
pub fn heaviest_cantilever(wall: Str, cm: Int) -> Text {
  (loads, couples) = (List.filled(6, "{cm}.100000"), List.filled(4, "{cm}.-500000"))
  "/?beam=2000.{wall}x{loads.join(".")}x0.500.2000.500x{couples.join(".")}"
}

pub fn enter(tab: BrowserTab, field: Str, text: Str) {
  tab.type(field, text)
  tab.press("enter")
}

pub fn is_within(inner: BoundingBox, outer: BoundingBox) -> Bool {
  outer.x <= inner.x
    and inner.x + inner.width <= outer.x + outer.width
    and outer.y <= inner.y
    and inner.y + inner.height <= outer.y + outer.height
}
