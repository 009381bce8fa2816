import test_tabs { BrowserTab, css, open_tab, wait }
import ../testing/beams { opening_reactions, support_y }
import ../testing/gestures { enter, finger, mouse }
import ../testing/readers { figure, greatest, load_labels, reactions, warnings }

with test_tabs

test "a problem from a book can be typed in" {
  tab = open_tab("/")
  for name in ["Load 1", "Load 1", "Corner 2", "Corner 2"] { tab.click("Remove {name}") }
  enter(tab, "Beam length", "6")
  enter(tab, "Support A position", "0")
  enter(tab, "Corner 1 intensity", "0")
  enter(tab, "Corner 2 intensity", " 12,0 ")
  expect tab.value("Support B position") == "6"
  expect warnings(tab) == ["Shortening the beam moved Support B and Corner 2. Undo puts them back."]
  expect reactions(tab) == ["12 kN up", "24 kN up"]
  expect greatest(tab) == ["27.71 kN·m", "sagging at 3.464 m"]
}

test "what isn't a number is turned down, and the field goes back" {
  tab = open_tab("/")
  for typed in ["", "ten", "NaN", "1.2.3"] {
    enter(tab, "Load 1 force", typed)
    expect tab.value("Load 1 force") == "15" and reactions(tab) == opening_reactions
  }

  expect tab.has_text(css(".toast"), "Load 1 force needs a number") and tab.is_disabled("Undo")
}

test "a number that's out of reach stops at the limit, and the page says so" {
  tab = open_tab("/")
  enter(tab, "Corner 2 position", "9")
  expect tab.has_text(css(".toast"), "Corner 2 position is 6.5 m, which is as near as it can go.")
  enter(tab, "Load 1 force", "-1e30")
  expect tab.value("Load 1 force") == "−100"
}

test "a number that's left half entered is kept when a drag begins" {
  tab = open_tab("/")
  tab.type("Load 1 force", "2.25")
  mouse.drag(tab, (8.0, support_y), (9.0, support_y))
  expect tab.value("Load 1 force") == "2.25" and tab.value("Support B position") == "9"
  expect reactions(tab) == ["28.69 kN up", "40.31 kN up"]
}

test "loads can be added until the beam is full" {
  tab = open_tab("/")
  tab.press_in("Spread load", "delete")
  tab.click("Add a spread load")
  tab.click("Add a point load")
  expect tab.value("Load 3 position") == "5.2"
  expect reactions(tab) == ["24.31 kN up", "35.69 kN up"]
  for _ in 0..3 { tab.click("Add a point load") }
  for _ in 0..8 { tab.click("Add a corner") }
  expect tab.is_disabled("Add a point load") and tab.is_disabled("Add a corner")
}

test "a number that's left half entered counts when a finger cuts the beam" {
  tab = open_tab("/")
  tab.type("Load 1 force", "90")
  tab.tap("Bending moment diagram")
  expect tab.value("Load 1 force") == "90"
  expect tab.texts(css("#moment .reading")) == ["M = 84.49 kN·m at 5 m"]
}

test "Ctrl+Z in a field that has been entered takes back the load, and not just its text" {
  tab = open_tab("/")
  enter(tab, "Load 1 force", "90")
  tab.press("ctrl+z")
  expect tab.value("Load 1 force") == "15"
  expect reactions(tab) == opening_reactions
}

// The first load, as its field gives it and as the figure does.
fn first_load(tab: BrowserTab) -> List<Text> {
  ["{tab.value("Load 1 force")} kN", load_labels(tab)[0]]
}

test "a click or a tap on any figure enters what was typed" {
  tab = open_tab("/")
  for target in [figure, "#shear svg", "#moment svg", "#shape svg"] {
    tab.type("Load 1 force", "1")
    tab.click(css(target))
    expect first_load(tab) == ["1 kN", "1 kN"]
    tab.type("Load 1 force", "2")
    tab.tap(css(target))
    expect first_load(tab) == ["2 kN", "2 kN"]
  }
}

test "a finger's drag enters what was typed, and carries on" {
  tab = open_tab("/")
  tab.type("Load 1 force", "2.25")
  finger.pull(tab, (8.0, support_y), (9.0, support_y))
  expect reactions(tab) == ["28.69 kN up", "40.31 kN up"]
}

test "a field and the beam agree through any run of undoing and redoing in it" {
  tab = open_tab("/")
  for typed in ["2", "3"] { enter(tab, "Load 1 force", typed) }

  // The first press only takes back this typing, which hasn't reached the beam.
  tab.type("Load 1 force", "4")
  for force in [3, 2, 15, 15] {
    tab.press("ctrl+z")
    expect first_load(tab) == ["{force} kN", "{force} kN"]
  }

  for force in [2, 3, 3] {
    tab.press("ctrl+shift+z")
    expect first_load(tab) == ["{force} kN", "{force} kN"]
  }

  tab.press_in("Beam length", "ctrl+z")
  expect first_load(tab) == ["2 kN", "2 kN"]
}

test "shortening the beam says that it moved a load" {
  tab = open_tab("/?beam=1000.0.600x300.10000.900.20000x")
  enter(tab, "Beam length", "8")
  expect greatest(tab)[0] == "40 kN·m"
  expect warnings(tab) == ["Shortening the beam moved Load 2. Undo puts it back."]
}

test "one warning names all that a length moved, and one Undo puts it all back" {
  tab = open_tab("/")
  enter(tab, "Beam length", "3")
  moved = "Support B, Load 2, Corner 2, Corner 3 and Corner 4"
  expect warnings(tab) == ["Shortening the beam moved {moved}. Undo puts them back."]
  tab.click("Dismiss")
  tab.click("Undo")
  expect tab.address() == "/?beam=1000.150.800x300.15000.1000.10000x0.40.400.40.650.110.850.110"
  enter(tab, "Beam length", "12")
  expect tab.value("Beam length") == "12" and warnings(tab).is_empty()
}

test "a length that's limited says so in the same warning" {
  tab = open_tab("/?beam=1000.500.900xx")
  enter(tab, "Beam length", "0.5")
  expect tab.address() == "/?beam=100.90.100xx"
  expect warnings(tab) == [
    "Beam length is 1 m, which is as near as it can go. "
      + "Shortening the beam moved Support A and Support B. Undo puts them back.",
  ]
}

test "a wall replaces A and B, which come back at the ends, and each choice can be undone" {
  tab = open_tab("/")
  tab.click("Pin and roller")
  expect tab.is_disabled("Undo") and reactions(tab) == opening_reactions
  tab.click("Wall at left")
  expect reactions(tab) == ["81.75 kN up", "444.08 kN·m counterclockwise"]
  expect tab.attribute("Wall at left", "aria-pressed") == "true"
  expect tab.count("Support A position") == 0 and tab.count("Support B position") == 0
  tab.click("Pin and roller")
  expect tab.value("Support A position") == "0" and tab.value("Support B position") == "10"
  for _ in 0..2 { tab.click("Undo") }
  expect tab.address() == "/?beam=1000.150.800x300.15000.1000.10000x0.40.400.40.650.110.850.110"
  tab.click("Redo")
  wait(300ms)
  tab.reload()
  expect reactions(tab) == ["81.75 kN up", "444.08 kN·m counterclockwise"]
}

test "a support's field can be in use when a wall takes its place" {
  tab = open_tab("/")
  tab.type("Support A position", "2")
  tab.tap("Wall at right")
  tab.click("Pin and roller")
  enter(tab, "Support B position", "9")
  for _ in 0..2 { tab.press("ctrl+z") }
  expect reactions(tab) == ["81.75 kN up", "373.42 kN·m clockwise"]
    and tab.count(css(".toast")) == 0
  tab.click("Undo")
  expect tab.value("Support A position") == "2"
}

test "a couple is added where a load would be, and can be typed and removed" {
  tab = open_tab("/?beam=600.0.600xx")
  expect tab.is_visible("Couples (plus is counterclockwise)")
  tab.click("Add a couple")
  expect tab.value("Couple 1 moment") == "10" and tab.value("Couple 1 position") == "3"
  enter(tab, "Couple 1 moment", "−12,006")
  enter(tab, "Couple 1 position", "2.01")
  expect tab.address() == "/?beam=600.0.600xxx201.-12006" and warnings(tab).is_empty()
  enter(tab, "Couple 1 moment", "600")
  expect warnings(tab) == ["Couple 1 moment is 500 kN·m, which is as near as it can go."]
  for _ in 0..3 { tab.click("Add a couple") }
  expect tab.value("Couple 2 position") == "4" and tab.is_disabled("Add a couple")
  tab.click("Remove Couple 1")
  expect reactions(tab) == ["5 kN up", "5 kN down"] and tab.is_enabled("Add a couple")
}

test "a wall at the right moves with any length, and the warning names it" {
  tab = open_tab("/?beam=500.Rx0.10000xx400.5000")
  expect reactions(tab)[1] == "55 kN·m clockwise"
  enter(tab, "Beam length", "6")
  longer = "Lengthening the beam moved the wall. Undo puts it back."
  expect reactions(tab)[1] == "65 kN·m clockwise" and warnings(tab) == [longer]
  enter(tab, "Beam length", "3")
  shorter = "Shortening the beam moved the wall and Couple 1. Undo puts them back."
  expect reactions(tab)[1] == "35 kN·m clockwise" and warnings(tab) == [shorter, longer]
  expect greatest(tab) == ["30 kN·m", "arching at 3 m"]
  tab.click("Undo")
  expect tab.address() == "/?beam=600.Rx0.10000xx400.5000" and warnings(tab) == [longer]
}

test "a couple's longest numbers fit their fields" {
  tab = open_tab("/?beam=2000.Lxxx1888.-488888")
  tab.resize(each(1366, 390), 800)
  expect not tab.overflows_horizontally("Couple 1 moment")
  expect not tab.overflows_horizontally("Couple 1 position")
}
