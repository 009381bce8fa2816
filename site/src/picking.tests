// Which part a press takes, where parts are close together.
import test_tabs { open_tab }
import ./gestures { Pointer, grip_of, reactions, says }

with test_tabs

const load_at_a_corner = "/?beam=600.0.600x300.10000x300.60.600.60"

test "a load's knob and a corner's just below it each take their own part" {
  tab = open_tab(load_at_a_corner)
  tab.resize(1366, 800)
  pointer = each(Pointer.mouse, Pointer.finger)
  pointer.slide(tab, grip_of(tab, "Load 1"), -1.0 / 6.0)
  expect says(tab, "Load 1") == "10 kN down at 2 m"
  expect says(tab, "Corner 1") == "6 kN/m at 3 m" and says(tab, "Corner 2") == "6 kN/m at 6 m"
  expect reactions(tab) == ["11.17 kN up", "16.83 kN up"]
  tab.click("Undo")
  pointer.slide(tab, grip_of(tab, "Corner 1"), -1.0 / 6.0)
  expect says(tab, "Load 1") == "10 kN down at 3 m" and reactions(tab) == ["13 kN up", "21 kN up"]
}

test "a finger on A's letter takes A, though B is close by" {
  tab = open_tab("/?beam=1000.0.70x1000.1000x")
  tab.resize(390, 800)
  Pointer.finger.slide(tab, grip_of(tab, "Support A"), 0.05)
  expect says(tab, "Support A") == "0.5 m" and says(tab, "Support B") == "0.7 m"
  expect reactions(tab) == ["46.5 kN down", "47.5 kN up"]
}
