import test_tabs { css, open_tab, wait }
import ./testing/gestures { choose, enter, mouse }
import ./testing/readers { greatest, notes, reactions, turns, warnings }

with test_tabs

// The loads are 15, 10, 16, 18.75 and 22 kN, and their moment about A is 321.458 kN·m.
test "the opening beam shows the answers that were worked out by hand" {
  tab = open_tab("/")
  expect reactions(tab) == ["32.29 kN up", "49.46 kN up"]
  expect tab.texts(css(".reaction text")) == ["32.29 kN", "49.46 kN"]
  expect greatest(tab) == ["33.93 kN·m", "sagging at 4.294 m"]
  expect turns(tab) == ["arching to sagging at 1.673 m", "sagging to arching at 7.288 m"]
}

test "README.md's worked example gives the answers that it shows" {
  tab = open_tab("/")
  choose(tab, "Examples", "A bare beam")
  enter(tab, "Beam length", "8")
  tab.click("Add a point load")
  enter(tab, "Load 1 force", "6")
  enter(tab, "Load 1 position", "8")
  tab.click("Add a spread load")
  for (corner, meters) in [("Corner 1", "0"), ("Corner 2", "6")] {
    enter(tab, "{corner} intensity", "4")
    enter(tab, "{corner} position", meters)
  }

  expect reactions(tab) == ["10 kN up", "20 kN up"] and warnings(tab).is_empty()
  expect greatest(tab) == ["12.5 kN·m", "sagging at 2.5 m"]
  expect turns(tab) == ["sagging to arching at 5 m"]
  expect tab.texts(css("#formulas tbody tr"))
    == ["0 to 6 m −4x + 10 −2x² + 10x", "6 to 8 m 6 6x − 48"]

  mouse.slide(tab, "Support B", -2.0)
  expect reactions(tab)[0] == "0 kN" and notes(tab) == ["Support A carries nothing."]
  mouse.slide(tab, "Support B", -0.1)
  expect tab.texts(css(".trestle.pulls text")) == ["A"]
}

test "the examples give the textbook's peaks, and opening one can be undone" {
  tab = open_tab("/")
  choose(tab, "Examples", "One point load")
  expect greatest(tab) == ["24 kN·m", "sagging at 2 m"]
  choose(tab, "Examples", "An even load")
  expect greatest(tab) == ["36 kN·m", "sagging at 3 m"]
  choose(tab, "Examples", "Four-point bending")
  expect greatest(tab) == ["30 kN·m", "sagging at 2 to 4 m"]
  choose(tab, "Examples", "A diving board")
  expect greatest(tab) == ["40 kN·m", "arching at 2 m"]
  tab.click("Undo")
  expect tab.texts(css("#moment .strong")) == ["greatest 30"]
  choose(tab, "Examples", "A couple")
  expect greatest(tab) == ["8 kN·m", "arching just right of 2 m"]
  wait(300ms)
  expect tab.address() == "/?beam=600.0.600xxx200.12000"
}

// The snow weighs 9, 9 and 12.6 kN, and its moment about A is 118.56 kN·m.
test "the snowdrift arches most over B" {
  tab = open_tab("/")
  tab.resize(1366, 800)
  choose(tab, "Examples", "Snow against a wall")
  expect reactions(tab) == ["5.9 kN up", "24.7 kN up"]
  expect greatest(tab) == ["8.4 kN·m", "arching at 4.8 m"]
  expect turns(tab) == ["sagging to arching at 3.889 m"]
}

test "the page and its tables fit a phone" {
  tab = open_tab("/")
  tab.resize(360, 740)
  expect not tab.overflows_horizontally(css("html"))
  expect not tab.overflows_horizontally(css("div:has(> table)"))
}

test "random use doesn't break the page" {
  set_time_limit(2m)
  open_tab("/").run_random_steps(60)
}

test "a click lands on its button, though the entry that it ends redraws the figures" {
  tab = open_tab("/")
  tab.click("Stretches")
  tab.type("Support A position", "0")
  tab.click("Exact fractions")
  expect tab.attribute("Exact fractions", "aria-pressed") == "true"
}

// With 20 kN in the middle, this beam has three peaks where it had two.
const near_a_tie = "/?beam=600.100.500x0.10000.300.19000.600.10000x"

test "a click lands on its button, though the entry that it ends lengthens the results" {
  tab = open_tab(near_a_tie)
  tab.type("Load 2 force", "20")
  tab.click("Add a point load")
  expect tab.count("Load 4") == 1
}

test "an entry moves no button until the press that ended it is over, on any screen" {
  set_time_limit(2m)
  for width in [1280, 800, 360] {
    tab = open_tab(near_a_tie)
    tab.resize(width, 700)
    for (force, button) in [("20", "Decimals"), ("0", "Exact fractions"), ("-90", "Decimals")] {
      tab.type("Load 2 force", force)
      tab.hover(button)
      before = tab.bounding_boxes(css("main button")).map(box => box.y + box.height / 2.0)
      tab.pointer_down()
      wait(600ms)
      for i, box in tab.bounding_boxes(css("main button")) {
        expect (box.y + box.height / 2.0 - before[i]).abs() < 2.0
      }

      // Afterward, the results have all the room that they need.
      tab.pointer_up()
      wait(100ms)
      (panel, last) = (tab.bounding_box(css(".results")), tab.bounding_box(css("#turns")))
      expect last.y + last.height + 15.0 < panel.y + panel.height
    }

    tab.close()
  }
}

test "a click lands on its button, though the entry that it ends puts a warning over it" {
  tab = open_tab("/")
  tab.resize(1366, 768)
  tab.type("Beam length", "3")
  tab.hover("Remove Corner 1")
  tab.pointer_down()
  wait(600ms)
  expect tab.bounding_box(css(".toast")).overlaps(tab.bounding_box("Remove Corner 1"))
  tab.pointer_up()
  expect tab.count("Corner 3") == 1 and tab.count("Corner 4") == 0
}

test "a warning takes only the presses that begin on it, on any screen" {
  set_time_limit(2m)
  (field, typed) = each(("Beam length", "3"), ("Load 1 force", "999"))
  tab = open_tab("/")
  width = each(1280, 800, 360)
  tab.resize(width, 700)

  // This leaves the button where the warnings appear.
  button = tab.bounding_box("Add a point load")
  tab.resize(width, (button.y + 55.0).to_int_clamped(0, 4000))
  tab.type(field, typed)
  for _ in 0..2 {
    tab.point_at(css("html"), button.x + 4.0, button.y + button.height / 2.0)
    tab.pointer_down()
    wait(600ms)
    tab.pointer_up()
    expect tab.count("Load 3") == 1 and tab.count("Load 4") == 0
  }
}
