import test_tabs { BrowserTab, open_tab }
import ../gestures { load_labels, reactions }

with test_tabs

fn says(tab: BrowserTab, name: Str) -> Text? { tab.attribute(name, "aria-valuetext") }

test "the arrow keys move and resize a part, and Shift takes ten steps" {
  tab = open_tab("/")
  tab.press_in("Load 1", "right")
  tab.press("up")
  expect says(tab, "Load 1") == "15.5 kN down at 3.1 m"
  for _ in 0..4 { tab.press("shift+down") }
  expect says(tab, "Load 1") == "4.5 kN up at 3.1 m"
  tab.press_in("Corner 2", "shift+left")
  tab.press("down")
  expect says(tab, "Corner 2") == "3.5 kN/m at 3 m"
}

test "Home and End take a support as far as it can go" {
  tab = open_tab("/")
  tab.press_in("Support A", "end")
  expect says(tab, "Support A") == "7.9 m"
  expect reactions(tab) == ["2099.17 kN up", "2017.42 kN down"]
  tab.press("home")
  expect says(tab, "Support A") == "0 m"
}

test "Delete removes the load that was clicked, and just one even if it's held down" {
  tab = open_tab("/")
  tab.click("Load 1")
  tab.key_down("delete")
  tab.key_repeat("delete")
  tab.key_up("delete")
  expect load_labels(tab) == ["10 kN", "4 kN/m", "4 kN/m", "11 kN/m", "11 kN/m"]
}

test "a beam with everything deleted keeps its supports, and says that nothing bends it" {
  tab = open_tab("/")
  for name in ["Support A", "Load 2", "Load 1", "Spread load"] { tab.press_in(name, "delete") }
  expect reactions(tab) == ["0 kN", "0 kN"]
  expect tab.is_visible("Nothing bends this beam yet.") and tab.is_visible("Nowhere on this beam.")
}
