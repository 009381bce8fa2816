// Which part takes the keys after a drag, a click or a Tab.
import test_tabs { css, open_tab, wait }
import ./testing/gestures { finger, middle_of, mouse, pixels_per_meter }
import ./testing/readers { says }

with test_tabs

test "Delete removes the corner that was pulled out from under its neighbor" {
  tab = open_tab("/?beam=600.0.600xx0.80.300.80.300.80.600.20")
  tab.resize(1366, 800)
  each(mouse, finger).slide(tab, "Corner 3", -1.0, up: 32.0)
  expect says(tab, "Corner 2") == "13 kN/m at 2 m"
  tab.press("delete")
  wait(300ms)
  expect tab.address() == "/?beam=600.0.600xx0.80.300.80.600.20"
}

test "an arrow key moves A after it's pulled away from B" {
  tab = open_tab("/?beam=600.290.300x100.10000x")
  tab.resize(each(1366, 390), 800)
  mouse.slide(tab, each("Support A", "Support B"), -1.0)
  expect says(tab, "Support A") == "1.9 m"
  tab.press("left")
  expect says(tab, "Support A") == "1.8 m" and says(tab, "Support B") == "3 m"
}

// Between them, these have every kind of part, on top of another, beside one and alone.
const layouts = [
  "600.290.300x300.10000.300.10000x300.60.300.60.600.60x300.10000",
  "600.100.130x100.-20000x0.80.600.80x500.-5000",
]

test "whatever a drag or a click takes, that part has the focus afterward" {
  set_time_limit(2m)
  pointer = each(mouse, finger)
  tab = open_tab("/?beam={each(layouts[0], layouts[1])}")
  tab.resize(390, 800)
  boxes = tab.bounding_boxes(css(".knob, .trestle text, .plus, .spread"))
  for (x, y) in boxes.map(box => middle_of(tab, box)) {
    for travel in [0.0, -20.0 / pixels_per_meter(tab)] {
      pointer.press(tab, (x, y))
      if travel != 0.0 { pointer.move_to(tab, (x + travel, y)) }
      taken = tab.attribute(css(".held"), "aria-label") else panic("a part is held")
      pointer.release(tab)
      expect tab.is_focused(taken)
      tab.press("ctrl+z")
    }
  }
}

test "a new corner that's taken back doesn't leave the keys on its neighbor" {
  tab = open_tab("/?beam=1000.0.1000xx0.0.1000.0")
  mouse.pull(tab, (5.0, 130.0), (5.0, 100.0))
  expect tab.is_focused("Corner 2")
  tab.press(each("escape", "ctrl+z"))
  tab.pointer_up()
  tab.press("delete")
  expect says(tab, "Corner 2") == "0 kN/m at 10 m"
}

test "a press on an empty part of the figure takes the keys from a part" {
  tab = open_tab("/?beam=1000.0.1000x500.10000x")
  tab.click("Load 1")
  expect tab.is_focused("Load 1")
  mouse.drag(tab, (2.0, 50.0), (2.0, 50.0))
  tab.press("delete")
  expect tab.count("Load 1") == 1
}

test "Tab goes through the parts in the order that they're drawn, and on to the shear diagram" {
  tab = open_tab("/?beam=600.0.600x100.5000x300.40.600.40x200.4000")
  tab.resize(1366, 800)
  tab.focus("Copy a link")
  parts = ["Spread load", "Support A", "Support B", "Couple 1", "Load 1", "Corner 1", "Corner 2"]
  for name in parts[..] + ["Shear force diagram"] {
    tab.press("tab")
    expect tab.is_focused(name)
  }
}
