// Which part takes the keys. The browser would give them to whatever is drawn on top at a press,
// which isn't always the part that's picked up.
import browser
import ./editing/parts { Part }

// A corner that's made by a press has to be drawn first.
pub action give_to(part: Part) {
  restart if running

  await next_draw()
  if document.query_selector(".handle[aria-label='{part.title()}']") is some(handle) {
    handle.focus(focus_visible: false, prevent_scroll: true)
  }
}

pub fn clear() {
  if document.active_element is some(element) { element.blur() }
}

// When a corner is taken back, its neighbor gets its number, but mustn't get its keys.
pub fn take_from_any_corner() {
  if document.query_selector(":focus > .corner") is not none { clear() }
}
