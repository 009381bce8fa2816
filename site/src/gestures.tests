// Helpers for the page tests.
import test_tabs { BrowserTab, css }

pub const figure = ".beam-figure"

// The point of the figure that's this many meters along a 10 m beam.
pub fn x_at(tab: BrowserTab, meters: F64) -> F64 {
  beam = tab.bounding_box(css(".beam"))
  beam.x - tab.bounding_box(css(figure)).x + beam.width * meters / 10.0
}

// These are heights in the figure, for the opening beam.
pub const support_y = 168.0
pub const first_load_y = 69.0

pub fn point(tab: BrowserTab, meters: F64, y: F64) {
  tab.point_at(css(figure), x_at(tab, meters), y)
}

// Presses at one point and moves to another, without letting go.
pub fn pull(tab: BrowserTab, from: (F64, F64), to: (F64, F64)) {
  point(tab, from.0, from.1)
  tab.pointer_down()
  point(tab, to.0, to.1)
}

pub fn drag(tab: BrowserTab, from: (F64, F64), to: (F64, F64)) {
  pull(tab, from, to)
  tab.pointer_up()
}

pub fn reactions(tab: BrowserTab) -> List<Text> { tab.texts(css("#reactions dd")) }
pub fn load_labels(tab: BrowserTab) -> List<Text> { tab.texts(css(".beam-figure .label")) }

pub const opening_reactions: List<Text> = ["32.29 kN up", "49.46 kN up"]

pub fn enter(tab: BrowserTab, field: Str, text: Str) {
  tab.type(field, text)
  tab.press("enter")
}
