// What the page tests do to the page.
import test_tabs { BrowserTab, css }
import ./readers { figure }

// The point of the figure that's this many meters along a 10 m beam.
pub fn x_at(tab: BrowserTab, meters: F64) -> F64 {
  beam = tab.bounding_box(css(".beam"))
  beam.x - tab.bounding_box(css(figure)).x + beam.width * meters / 10.0
}

pub fn point(tab: BrowserTab, meters: F64, y: F64) {
  tab.point_at(css(figure), x_at(tab, meters), y)
}

// Presses at one point and moves to another, without letting go.
pub fn pull(tab: BrowserTab, from: (F64, F64), to: (F64, F64)) {
  point(tab, from.0, from.1)
  tab.pointer_down()
  point(tab, to.0, to.1)
}

pub fn drag(tab: BrowserTab, from: (F64, F64), to: (F64, F64)) {
  pull(tab, from, to)
  tab.pointer_up()
}

// The middle of a part's knob, or of a support's letter, in the figure's own pixels.
pub fn grip_of(tab: BrowserTab, name: Str) -> (F64, F64) {
  whole = tab.bounding_box(css(figure))
  box = tab.bounding_box(css(".handle[aria-label='{name}'] :is(.knob, text)"))
  (box.x + box.width / 2.0 - whole.x, box.y + box.height / 2.0 - whole.y)
}

pub type Pointer = mouse | finger

pub fn Pointer.press(self, tab: BrowserTab, at: (F64, F64)) {
  if self == :finger { return tab.finger_down(css(figure), at.0, at.1) }
  tab.point_at(css(figure), at.0, at.1)
  tab.pointer_down()
}

pub fn Pointer.move_to(self, tab: BrowserTab, to: (F64, F64)) {
  if self == :finger { return tab.finger_move(css(figure), to.0, to.1) }
  tab.point_at(css(figure), to.0, to.1)
}

pub fn Pointer.release(self, tab: BrowserTab) {
  if self == :finger { tab.finger_up() } else { tab.pointer_up() }
}

// Drags from a point by a share of the beam's length, and some pixels upward.
pub fn Pointer.slide(self, tab: BrowserTab, from: (F64, F64), share: F64, up: F64 = 0.0) {
  @press(tab, from)
  @move_to(tab, (from.0 + share * tab.bounding_box(css(".beam")).width, from.1 - up))
  @release(tab)
}

pub fn enter(tab: BrowserTab, field: Str, text: Str) {
  tab.type(field, text)
  tab.press("enter")
}
