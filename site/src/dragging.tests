import test_tabs { css, open_tab, wait }
import ./testing/beams { first_load_y, opening_reactions, support_y }
import ./testing/gestures { finger, mouse, x_at }
import ./testing/readers { figure, load_labels, reactions }

with test_tabs

// The opening loads weigh 81.75 kN, and their moment about A is 321.458 kN·m.
test "the answers follow a support while it's dragged, and stop when it's let go" {
  tab = open_tab("/")
  mouse.pull(tab, (8.0, support_y), (9.52, support_y))
  expect reactions(tab) == ["41.57 kN up", "40.18 kN up"]
  tab.pointer_up()
  mouse.move_to(tab, (5.0, support_y))
  expect reactions(tab) == ["41.57 kN up", "40.18 kN up"]
}

test "a support that has to pull down is flagged in the picture and in words" {
  tab = open_tab("/")
  expect tab.count(css(".pulls, #reactions .danger")) == 0
  mouse.drag(tab, (8.0, support_y), (4.0, support_y))
  expect reactions(tab) == ["46.83 kN down", "128.58 kN up"]
  expect tab.texts(css(".reaction.pulls text")) == ["pulls down", "46.83 kN"]
  expect tab.texts(css("#reactions .alert"))
    == ["Support A has to pull down. Unless it's anchored, the beam tips off it."]
}

test "a load that's slid sideways by a shaky hand keeps its size" {
  tab = open_tab("/")
  mouse.drag(tab, (3.0, first_load_y), (4.3, first_load_y + 20.0))
  expect reactions(tab) == ["29.29 kN up", "52.46 kN up"]
}

test "a load that's dragged through the beam pushes up" {
  tab = open_tab("/")
  mouse.drag(tab, (3.0, first_load_y), (3.0, 209.0))
  expect reactions(tab) == ["9.22 kN up", "42.53 kN up"]
}

test "a drag goes on outside the figure, and stops at the limits" {
  tab = open_tab("/")
  mouse.drag(tab, (3.0, first_load_y), (11.0, -30.0))
  expect load_labels(tab)[0] == "30 kN"
  expect reactions(tab) == ["11.53 kN up", "85.22 kN up"]
}

test "a corner moves both ways, and a plus pulls out a new one" {
  tab = open_tab("/")
  mouse.drag(tab, (0.0, 106.0), (1.0, 140.0))
  expect reactions(tab) == ["22.14 kN up", "49.61 kN up"]
  mouse.drag(tab, (7.5, 62.0), (7.5, 100.0))
  expect load_labels(tab)[2..] == ["0 kN/m", "4 kN/m", "11 kN/m", "5 kN/m", "11 kN/m"]
}

test "the whole spread load slides" {
  tab = open_tab("/")
  mouse.drag(tab, (7.0, 110.0), (8.3, 60.0))
  expect reactions(tab) == ["20.94 kN up", "60.81 kN up"]
}

test "a second finger does nothing, and an interrupted touch puts the part back" {
  tab = open_tab("/")
  finger.press(tab, (8.0, support_y))
  tab.finger_down(css(figure), x_at(tab, 1.5), support_y, finger: 2)
  tab.finger_move(css(figure), x_at(tab, 0.5), support_y, finger: 2)
  tab.finger_up(finger: 2)
  finger.move_to(tab, (9.5, support_y))
  expect reactions(tab) == ["41.57 kN up", "40.18 kN up"]
  tab.cancel_touch()
  expect reactions(tab) == opening_reactions
}

test "a whole drag is one step to undo, and a click is none" {
  tab = open_tab("/")
  tab.click("Support A")
  expect tab.is_disabled("Undo")
  mouse.pull(tab, (8.0, support_y), (6.0, support_y))
  mouse.move_to(tab, (9.5, support_y))
  tab.pointer_up()
  tab.click("Undo")
  expect reactions(tab) == opening_reactions and tab.is_disabled("Undo")
  tab.press("ctrl+shift+z")
  expect reactions(tab) == ["41.57 kN up", "40.18 kN up"] and tab.is_disabled("Redo")
}

test "Escape cancels a drag, along with the corner that it made" {
  tab = open_tab("/")
  mouse.pull(tab, (7.5, 62.0), (7.5, 100.0))
  expect tab.count("Corner 5") == 1
  tab.press("escape")
  mouse.move_to(tab, (7.0, 90.0))
  tab.pointer_up()
  expect tab.count("Corner 5") == 0 and reactions(tab) == opening_reactions
  expect tab.is_disabled("Undo")
}

test "deleting or undoing in the middle of a drag ends the drag" {
  tab = open_tab("/")
  mouse.pull(tab, (3.0, first_load_y), (5.0, first_load_y))
  tab.press("ctrl+z")
  mouse.move_to(tab, (6.0, first_load_y))
  tab.pointer_up()
  expect reactions(tab) == opening_reactions

  mouse.pull(tab, (3.0, first_load_y), (5.0, first_load_y))
  tab.press("delete")
  mouse.move_to(tab, (6.0, first_load_y))
  tab.pointer_up()
  expect reactions(tab) == ["20.76 kN up", "45.99 kN up"]
}

test "a drag shows where the part is and what the diagrams were, and the scale waits for its end" {
  tab = open_tab("/")
  full = tab.bounding_box(css("#moment .bend-sagging")).height
  mouse.pull(tab, (1.5, support_y), (3.0, support_y))
  expect tab.texts(css(".held-position")) == ["3 m"] and tab.count(css(".earlier")) == 2
  shrunk = tab.bounding_box(css("#moment .bend-sagging")).height
  expect shrunk < full / 3.0
  tab.pointer_up()
  wait(400ms)
  expect tab.count(css(".held-position, .earlier")) == 0
  expect tab.bounding_box(css("#moment .bend-sagging")).height > shrunk * 1.5
}

test "a support or a corner that's hidden under its neighbor can be pulled out again" {
  tab = open_tab("/?beam=1000.990.1000xx1000.40.1000.40")
  mouse.drag(tab, (10.0, support_y), (2.1, support_y))
  mouse.drag(tab, (10.0, 106.0), (6.0, 106.0))
  expect reactions(tab) == ["4 kN up", "12 kN up"]
}
