// What the page tests do to the page.
import test_tabs { BoundingBox, BrowserTab, css }
import ./readers { figure }

// A place in the beam's figure is so many meters along the beam, and so many pixels from the top.
pub type Place = (F64, F64)

fn beam_length(tab: BrowserTab) -> F64 {
  tab.value("Beam length").to_float() else panic("the length is a number")
}

fn figure_and_beam(tab: BrowserTab) -> (BoundingBox, BoundingBox) {
  [whole, beam] = tab.bounding_boxes(css("{figure}, .beam")) else panic("there's one of each")
  (whole, beam)
}

pub fn pixels_per_meter(tab: BrowserTab) -> F64 {
  tab.bounding_box(css(".beam")).width / beam_length(tab)
}

// How many pixels from any figure's left edge the point is that's this far along the beam.
pub fn x_at(tab: BrowserTab, meters: F64) -> F64 {
  (whole, beam) = figure_and_beam(tab)
  beam.x - whole.x + beam.width * meters / beam_length(tab)
}

pub fn middle_of(tab: BrowserTab, box: BoundingBox) -> Place {
  (whole, beam) = figure_and_beam(tab)
  share = (box.x + box.width / 2.0 - beam.x) / beam.width
  (share * beam_length(tab), box.y + box.height / 2.0 - whole.y)
}

// The middle of a part's knob, or of a support's letter.
pub fn grip_of(tab: BrowserTab, name: Str) -> Place {
  middle_of(tab, tab.bounding_box(css(".handle[aria-label='{name}'] :is(.knob, text)")))
}

pub type Pointer = mouse | finger

pub const mouse = Pointer.mouse
pub const finger = Pointer.finger

pub fn Pointer.press(self, tab: BrowserTab, at: Place) {
  if self == :finger { return tab.finger_down(css(figure), x_at(tab, at.0), at.1) }
  @move_to(tab, at)
  tab.pointer_down()
}

pub fn Pointer.move_to(self, tab: BrowserTab, to: Place) {
  if self == :finger { return tab.finger_move(css(figure), x_at(tab, to.0), to.1) }
  tab.point_at(css(figure), x_at(tab, to.0), to.1)
}

pub fn Pointer.release(self, tab: BrowserTab) {
  if self == :finger { tab.finger_up() } else { tab.pointer_up() }
}

pub fn Pointer.click(self, tab: BrowserTab, name: Str) {
  @press(tab, grip_of(tab, name))
  @release(tab)
}

// This is a drag that hasn't been let go.
pub fn Pointer.pull(self, tab: BrowserTab, from: Place, to: Place) {
  @press(tab, from)
  @move_to(tab, to)
}

pub fn Pointer.drag(self, tab: BrowserTab, from: Place, to: Place) {
  @pull(tab, from, to)
  @release(tab)
}

// Drags from a part's grip by some meters to the right, and some pixels upward.
pub fn Pointer.slide(self, tab: BrowserTab, name: Str, meters: F64, up: F64 = 0.0) {
  from = grip_of(tab, name)
  @drag(tab, from, (from.0 + meters, from.1 - up))
}

pub fn enter(tab: BrowserTab, field: Str, text: Str) {
  tab.type(field, text)
  tab.press("enter")
}

pub fn choose(tab: BrowserTab, menu: Str, item: Str) {
  tab.click(menu)
  tab.click(item)
}
