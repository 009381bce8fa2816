// A support that carries almost nothing, as the whole page shows it.
import test_tabs { BrowserTab, css, open_tab, wait }
import ./testing/beams { opening_reactions }
import ./testing/gestures { choose, enter, mouse }
import ./testing/readers { notes, reactions }

with test_tabs

const resting = "Neither support has to pull down, so the beam can just rest on them."
const a_is_light = "Support A carries almost nothing."
const b_is_light = "Support B carries almost nothing."

// The letter of the light support, if any. The figures have to agree with the results.
fn light(tab: BrowserTab) -> Text {
  letters = tab.texts(css("#reactions .is-light dt"))
  expect tab.texts(css(".trestle.is-light text")) == letters
  for sign in [
    css("#reactions .warning"),
    css(".reaction text", text: "light"),
    css("#shape .is-light"),
  ] {
    expect tab.count(sign) == letters.size
  }

  for i, letter in tab.texts(css(".trestle text")) {
    for drawn in [
      ".reaction:nth-child({i + 1} of .reaction)",
      "#shape .prop:nth-of-type({i + 1})",
    ] {
      expect tab.count(css("{drawn}.is-light")) == if letters.has(letter) { 1 } else { 0 }
    }
  }

  letters.join("")
}

test "the plank's A is light from 5.09 m, and one Undo takes that back" {
  tab = open_tab("/")
  choose(tab, "Puzzles", "Walk the plank")
  enter(tab, "Load 1 position", "5.08")
  expect reactions(tab) == ["0.96 kN up", "19.04 kN up"]
  expect light(tab) == "" and tab.texts(css("#reactions .success")) == [resting]
  enter(tab, "Load 1 position", "5.09")
  expect reactions(tab) == ["0.94 kN up", "19.06 kN up"]
  expect light(tab) == "A" and notes(tab) == [a_is_light]
  tab.click("Undo")
  expect light(tab) == "" and notes(tab) == [resting]
}

test "lightness follows a drag, and a support that carries nothing still solves the plank" {
  tab = open_tab("/")
  choose(tab, "Puzzles", "Walk the plank")
  shaft_y = 117.0
  mouse.pull(tab, (2.0, shaft_y), (5.4, shaft_y))
  expect reactions(tab) == ["0.23 kN up", "19.77 kN up"]
  expect light(tab) == "A" and notes(tab) == [a_is_light]
  mouse.move_to(tab, (5.0, shaft_y))
  expect light(tab) == "" and notes(tab) == [resting]
  mouse.move_to(tab, (5.5, shaft_y))
  tab.pointer_up()
  expect reactions(tab) == ["0 kN", "20 kN up"] and tab.has_text(css(".puzzle"), "Solved.")
  expect light(tab) == "A" and notes(tab) == ["Support A carries nothing."]
}

test "exactly a twentieth is light, at either end" {
  tab = open_tab("/?beam=630.0.630x30.21000x")
  expect reactions(tab) == ["20 kN up", "1 kN up"]
  expect light(tab) == "B" and notes(tab) == [b_is_light]
  enter(tab, "Load 1 position", "0.31")
  expect light(tab) == "" and notes(tab) == [resting]
  enter(tab, "Load 1 position", "6")
  expect light(tab) == "A" and notes(tab) == [a_is_light]
}

test "lightness goes by the exact forces, and not the rounded ones" {
  tab = open_tab("/?beam=600.0.600x0.100000.600.5000x")
  expect reactions(tab) == ["100 kN up", "5 kN up"] and light(tab) == "B"
  enter(tab, "Load 2 force", "5.001")
  expect reactions(tab) == ["100 kN up", "5 kN up"] and light(tab) == ""
  enter(tab, "Load 2 force", "0.001")
  expect light(tab) == "B" and notes(tab) == [b_is_light]
  tab.click("Remove Load 2")
  expect light(tab) == "B" and notes(tab) == ["Support B carries nothing."]
}

test "a couple can make a support light, and a reload shows the same" {
  tab = open_tab("/")
  choose(tab, "Examples", "An even load")
  tab.click("Add a couple")
  enter(tab, "Couple 1 moment", "138")
  expect reactions(tab) == ["47 kN up", "1 kN up"] and light(tab) == "B"
  wait(300ms)
  tab.reload()
  expect reactions(tab) == ["47 kN up", "1 kN up"]
  expect light(tab) == "B" and notes(tab) == [b_is_light]
}

test "nothing is light on a bare beam, on the opening beam or at a wall" {
  tab = open_tab("/")
  choose(tab, "Examples", "A bare beam")
  expect light(tab) == "" and notes(tab) == [resting]
  tab.click("Undo")
  expect reactions(tab) == opening_reactions and light(tab) == "" and notes(tab) == [resting]
  tab.visit("/?beam=300.Lxxx300.10000")
  expect reactions(tab) == ["0 kN", "10 kN·m clockwise"]
  expect light(tab) == "" and notes(tab) == ["The wall doesn't have to pull down."]
}

fn tips_off(letter: Str) -> Text {
  "Support {letter} has to pull down. Unless it's anchored, the beam tips off it."
}

test "a light support that pulls down is still flagged" {
  tab = open_tab("/")
  choose(tab, "Puzzles", "Walk the plank")
  enter(tab, "Load 1 position", "5.6")
  expect reactions(tab) == ["0.23 kN down", "20.23 kN up"]
  expect light(tab) == "A" and notes(tab) == [tips_off("A"), a_is_light]
  expect tab.texts(css(".reaction.pulls text")) == ["pulls down", "0.23 kN", "light"]
}

test "a light support doesn't hide that the other one pulls down" {
  tab = open_tab("/?beam=600.0.600x600.-20000x")
  expect light(tab) == "A" and notes(tab) == [tips_off("B"), "Support A carries nothing."]
  tab.visit("/?beam=600.0.600x10.-20000x")
  expect light(tab) == "B" and notes(tab) == [tips_off("A"), tips_off("B"), b_is_light]
}
