// What the page tests read off the page.
import test_tabs { BoundingBox, BrowserTab, css }

pub const figure = ".beam-figure"

pub fn says(tab: BrowserTab, name: Str) -> Text? { tab.attribute(name, "aria-valuetext") }

// Which way a curved arrow turns, from where its head's tip is and the way that it points. It also
// checks that the arc sweeps that way.
pub fn way_of(tab: BrowserTab, selector: Str) -> Text {
  if tab.count(css("{selector} .head")) == 0 { return "neither" }
  numbers = (tab.attribute(css("{selector} .head"), "points") else "").replace(",", " ")
    .words()
    .list()
    .filter_map(word => word.to_float())
  [outer_x, outer_y, tip_x, tip_y, inner_x, inner_y] = numbers else panic("a head has three points")
  turn = (outer_x - inner_x) * (tip_y - inner_y) - (outer_y - inner_y) * (tip_x - inner_x)
  sweep = (tab.attribute(css("{selector} .arc"), "d") else "").words().list()[7]
  expect (sweep == "1") == (turn > 0.0)
  if turn > 0.0 { "clockwise" } else { "counterclockwise" }
}

pub fn reactions(tab: BrowserTab) -> List<Text> { tab.texts(css("#reactions dd")) }
pub fn notes(tab: BrowserTab) -> List<Text> { tab.texts(css("#reactions .alert")) }
pub fn load_labels(tab: BrowserTab) -> List<Text> { tab.texts(css(".beam-figure .label")) }

// What each warning says, without the cross that dismisses it.
pub fn warnings(tab: BrowserTab) -> List<Text> {
  tab.texts(css(".toast[data-kind=warning]")).map(text => text.replace(" ×", ""))
}

pub fn is_within(inner: BoundingBox, outer: BoundingBox) -> Bool {
  outer.x <= inner.x
    and inner.x + inner.width <= outer.x + outer.width
    and outer.y <= inner.y
    and inner.y + inner.height <= outer.y + outer.height
}
