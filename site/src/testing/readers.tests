// What the page tests read off the page.
import test_tabs { BrowserTab, css }
import ../drawing/frame { Point }

pub const figure = ".beam-figure"

pub fn says(tab: BrowserTab, name: Str) -> Text? { tab.attribute(name, "aria-valuetext") }

pub fn reactions(tab: BrowserTab) -> List<Text> { tab.texts(css("#reactions dd")) }
pub fn notes(tab: BrowserTab) -> List<Text> { tab.texts(css("#reactions .alert")) }
pub fn greatest(tab: BrowserTab) -> List<Text> { tab.texts(css("#greatest p")) }
pub fn turns(tab: BrowserTab) -> List<Text> { tab.texts(css("#turns p")) }
pub fn load_labels(tab: BrowserTab) -> List<Text> { tab.texts(css(".beam-figure .label")) }

// What each warning says, without the cross that dismisses it.
pub fn warnings(tab: BrowserTab) -> List<Text> {
  tab.texts(css(".toast[data-kind=warning]")).map(text => text.replace(" ×", ""))
}

// The points in a path or a polygon, where each is written as "x,y".
pub fn points_in(shape: Str) -> List<Point> {
  shape.words().list().filter_map(word => {
    (x, y) = word.cut(',')
    Point { x: try x.to_float(), y: try y?.to_float() }
  })
}

pub fn points_of(tab: BrowserTab, selector: Str) -> List<Point> {
  shape = tab.attribute(css(selector), "points") else tab.attribute(css(selector), "d")
  points_in(shape else panic("the shape has no points"))
}

// Which way an upright arrow points, from its tail to its tip.
pub fn direction_of(tab: BrowserTab, selector: Str) -> Text {
  [tail, _, _, tip, ..] = points_of(tab, selector) else panic("an arrow's tip is its fourth point")
  expect tip.y != tail.y
  if tip.y < tail.y { "up" } else { "down" }
}

// Which way a curved arrow turns, from where its head's tip is and the way that it points. It also
// checks that the arc sweeps that way.
pub fn way_of(tab: BrowserTab, selector: Str) -> Text {
  if tab.count(css("{selector} .head")) == 0 { return "neither" }
  [outer, tip, inner] = points_of(tab, "{selector} .head") else panic("a head has three points")
  turn = (outer.x - inner.x) * (tip.y - inner.y) - (outer.y - inner.y) * (tip.x - inner.x)
  sweep = (tab.attribute(css("{selector} .arc"), "d") else "").words().list()[7]
  expect (sweep == "1") == (turn > 0.0)
  if turn > 0.0 { "clockwise" } else { "counterclockwise" }
}
