import test_tabs { css, open_tab, wait }
import ./testing/gestures { enter }
import ./testing/readers { warnings }

with test_tabs

const moved_a_load = "Shortening the beam moved Load 2. Undo puts it back."

test "a warning outlasts the undoing of later changes, and goes with its own" {
  tab = open_tab("/")
  enter(tab, "Beam length", "9")
  enter(tab, "Load 1 force", "3")
  tab.press("ctrl+z")
  expect warnings(tab) == [moved_a_load]
  tab.press("ctrl+z")
  expect warnings(tab).is_empty()
  tab.press("ctrl+shift+z")
  expect tab.value("Beam length") == "9" and warnings(tab).is_empty()
}

test "of two warnings with the same words, only the one that's undone goes" {
  tab = open_tab("/")
  for length in ["9.5", "9"] { enter(tab, "Beam length", length) }
  expect warnings(tab) == [moved_a_load, moved_a_load]
  tab.click("Undo")
  expect warnings(tab) == [moved_a_load]
  enter(tab, "Beam length", "9")
  expect warnings(tab) == [moved_a_load, moved_a_load]
}

test "a rounded corner's warning goes when it's undone, whether Add or the plus made it" {
  tab = open_tab("/?beam=600.0.600xx0.0.600.7")
  for target in ["Add a corner", css(".plus")] {
    tab.click(target)
    expect warnings(tab).size == 1
    tab.click("Undo")
    expect warnings(tab).is_empty()
  }
}

test "a warning that doesn't offer Undo stays" {
  tab = open_tab("/")
  enter(tab, "Load 1 force", "999")
  tab.click("Undo")
  expect warnings(tab) == ["Load 1 force is 100 kN, which is as near as it can go."]
}

test "a warning that offers Undo has only its cross to press, and still fades by itself" {
  tab = open_tab("/")
  enter(tab, "Beam length", "9")
  expect tab.texts(css(".toast button")) == ["×"]
  wait(4s)
  expect warnings(tab) == [moved_a_load]
  wait(2s)
  expect warnings(tab).is_empty()
}
