import test_tabs { open_tab }
import ../testing/gestures { mouse }
import ../testing/readers { load_labels, reactions, says, way_of }

with test_tabs

test "the arrow keys move and resize a part, and Shift takes ten steps" {
  tab = open_tab("/")
  tab.press_in("Load 1", "right")
  tab.press("up")
  expect says(tab, "Load 1") == "15.5 kN down at 3.1 m"
  for _ in 0..4 { tab.press("shift+down") }
  expect says(tab, "Load 1") == "4.5 kN up at 3.1 m"
  tab.press_in("Corner 2", "shift+left")
  tab.press("down")
  expect says(tab, "Corner 2") == "3.5 kN/m at 3 m"
}

test "Home and End take a support as far as it can go" {
  tab = open_tab("/")
  tab.press_in("Support A", "end")
  expect says(tab, "Support A") == "7.9 m"
  expect reactions(tab) == ["2099.17 kN up", "2017.42 kN down"]
  tab.press("home")
  expect says(tab, "Support A") == "0 m"
}

test "Delete removes the load that was clicked, and just one even if it's held down" {
  tab = open_tab("/")
  tab.click("Load 1")
  tab.key_down("delete")
  tab.key_repeat("delete")
  tab.key_up("delete")
  expect load_labels(tab) == ["10 kN", "4 kN/m", "4 kN/m", "11 kN/m", "11 kN/m"]
}

test "a beam with everything deleted keeps its supports, and says that nothing bends it" {
  tab = open_tab("/")
  for name in ["Support A", "Load 2", "Load 1", "Spread load"] { tab.press_in(name, "delete") }
  expect reactions(tab) == ["0 kN", "0 kN"]
  expect tab.is_visible("Nothing bends this beam yet.") and tab.is_visible("Nowhere on this beam.")
}

test "an arrow key with Ctrl changes nothing, and Backspace removes a load" {
  tab = open_tab("/?beam=600.0.600x200.10000.400.5000x")
  tab.resize(1366, 800)
  mouse.click(tab, "Load 1")
  tab.press("ctrl+right")
  expect says(tab, "Load 1") == "10 kN down at 2 m" and tab.is_disabled("Undo")
  tab.press("backspace")
  expect tab.address() == "/?beam=600.0.600x400.5000x"
  expect reactions(tab) == ["1.67 kN up", "3.33 kN up"]
}

test "a support has no size for the up key to change" {
  tab = open_tab("/?beam=600.0.600x200.10000x")
  tab.resize(1366, 800)
  mouse.click(tab, "Support B")
  expect tab.is_focused("Support B")
  before = tab.screen()
  tab.press("up")
  expect tab.screen() == before and tab.is_disabled("Undo")
}

const one_couple = "/?beam=1000.0.1000xxx300.15000"

test "the keys move a couple, resize it through zero and remove it" {
  tab = open_tab(one_couple)
  tab.press_in("Couple 1", "right")
  tab.press("up")
  expect says(tab, "Couple 1") == "15.5 kN·m counterclockwise at 3.1 m"
  expect load_labels(tab) == ["15.5 kN·m"] and way_of(tab, ".couple") == "counterclockwise"
  for key in ["shift+down", "shift+down", "shift+down", "down"] { tab.press(key) }
  expect says(tab, "Couple 1") == "0 kN·m at 3.1 m" and way_of(tab, ".couple") == "neither"
  for key in ["down", "end"] { tab.press(key) }
  expect says(tab, "Couple 1") == "0.5 kN·m clockwise at 10 m"
  expect load_labels(tab) == ["0.5 kN·m"] and way_of(tab, ".couple") == "clockwise"
  tab.press("delete")
  expect tab.count("Couple 1") == 0 and reactions(tab) == ["0 kN", "0 kN"]
}

// Its knob starts at a height of 69, and 82 pixels are 30 kN·m.
test "a couple slides without changing size, and is resized through the beam" {
  tab = open_tab(one_couple)
  mouse.drag(tab, (3.0, 69.0), (4.3, 89.0))
  expect says(tab, "Couple 1") == "15 kN·m counterclockwise at 4.3 m"
  mouse.drag(tab, (4.3, 69.0), (4.3, 202.0))
  expect says(tab, "Couple 1") == "12.5 kN·m clockwise at 4.3 m"
  expect reactions(tab) == ["1.25 kN down", "1.25 kN up"]
  tab.click("Undo")
  expect says(tab, "Couple 1") == "15 kN·m counterclockwise at 4.3 m"
}

test "a couple whose knob is under a load's can be picked up by its curve" {
  tab = open_tab("/?beam=1000.0.1000x300.15000xx300.15000")
  mouse.drag(tab, (3.25, 139.0), (6.25, 139.0))
  expect says(tab, "Couple 1") == "15 kN·m counterclockwise at 6 m"
  expect says(tab, "Load 1") == "15 kN down at 3 m"
}
