// Which part takes the keys after a drag.
import test_tabs { open_tab, wait }
import ./gestures { Pointer, grip_of, says }

with test_tabs

test "Delete removes the corner that was pulled out from under its neighbor" {
  tab = open_tab("/?beam=600.0.600xx0.80.300.80.300.80.600.20")
  tab.resize(1366, 800)
  each(Pointer.mouse, Pointer.finger).slide(tab, grip_of(tab, "Corner 3"), -1.0 / 6.0, up: 32.0)
  expect says(tab, "Corner 2") == "13 kN/m at 2 m"
  tab.press("delete")
  wait(300ms)
  expect tab.address() == "/?beam=600.0.600xx0.80.300.80.600.20"
}

test "an arrow key moves A after it's pulled away from B" {
  tab = open_tab("/?beam=600.290.300x100.10000x")
  tab.resize(each(1366, 390), 800)
  Pointer.mouse.slide(tab, grip_of(tab, each("Support A", "Support B")), -1.0 / 6.0)
  expect says(tab, "Support A") == "1.9 m"
  tab.press("left")
  expect says(tab, "Support A") == "1.8 m" and says(tab, "Support B") == "3 m"
}
