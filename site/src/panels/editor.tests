import test_tabs { css, open_tab }
import ../gestures { drag, enter, opening_reactions, reactions, support_y }

with test_tabs

test "a problem from a book can be typed in" {
  tab = open_tab("/")
  for name in ["Load 1", "Load 1", "Corner 2", "Corner 2"] { tab.click("Remove {name}") }
  enter(tab, "Beam length", "6")
  enter(tab, "Support A position", "0")
  enter(tab, "Corner 1 intensity", "0")
  enter(tab, "Corner 2 intensity", " 12,0 ")
  expect tab.value("Support B position") == "6" and tab.count(css(".toast")) == 0
  expect reactions(tab) == ["12 kN up", "24 kN up"]
  expect tab.texts(css("#greatest p")) == ["27.71 kN·m", "sagging at 3.464 m"]
}

test "what isn't a number is turned down, and the field goes back" {
  tab = open_tab("/")
  for typed in ["", "ten", "NaN", "1.2.3"] {
    enter(tab, "Load 1 force", typed)
    expect tab.value("Load 1 force") == "15" and reactions(tab) == opening_reactions
  }

  expect tab.has_text(css(".toast"), "Load 1 force needs a number") and tab.is_disabled("Undo")
}

test "a number that's out of reach stops at the limit, and the page says so" {
  tab = open_tab("/")
  enter(tab, "Corner 2 position", "9")
  expect tab.has_text(css(".toast"), "Corner 2 position is 6.5 m, which is as near as it can go.")
  enter(tab, "Load 1 force", "-1e30")
  expect tab.value("Load 1 force") == "−100"
}

test "a number that's left half entered is kept when a drag begins" {
  tab = open_tab("/")
  tab.type("Load 1 force", "2.25")
  drag(tab, (8.0, support_y), (9.0, support_y))
  expect tab.value("Load 1 force") == "2.25" and tab.value("Support B position") == "9"
  expect reactions(tab) == ["28.69 kN up", "40.31 kN up"]
}

test "loads can be added until the beam is full" {
  tab = open_tab("/")
  tab.press_in("Spread load", "delete")
  tab.click("Add a spread load")
  tab.click("Add a point load")
  expect tab.value("Load 3 position") == "5.2"
  expect reactions(tab) == ["24.31 kN up", "35.69 kN up"]
  for _ in 0..3 { tab.click("Add a point load") }
  for _ in 0..8 { tab.click("Add a corner") }
  expect tab.is_disabled("Add a point load") and tab.is_disabled("Add a corner")
}

test "a number that's left half entered counts when a finger cuts the beam" {
  tab = open_tab("/")
  tab.type("Load 1 force", "90")
  tab.tap("Bending moment diagram")
  expect tab.value("Load 1 force") == "90"
  expect tab.texts(css("#moment .reading")) == ["M = 84.49 kN·m at 5 m"]
}

test "Ctrl+Z in a field that has been entered takes back the load, and not just its text" {
  tab = open_tab("/")
  enter(tab, "Load 1 force", "90")
  tab.press("ctrl+z")
  expect tab.value("Load 1 force") == "15"
  expect reactions(tab) == opening_reactions
}
