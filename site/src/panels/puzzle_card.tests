import test_tabs { css, open_tab }
import ../gestures { enter, reactions }

with test_tabs

test "a puzzle is judged as the beam changes, and leads to the next" {
  tab = open_tab("/")
  tab.click("Puzzles")
  tab.click("Walk the plank")
  expect tab.has_text(css(".puzzle"), "Slide the point load")
    and not tab.has_text(css(".puzzle"), "Solved.")
  enter(tab, "Load 1 position", "5.5")
  expect tab.has_text(css(".puzzle"), "Solved.") and reactions(tab) == ["0 kN", "20 kN up"]
  tab.click("Next puzzle")
  expect tab.texts(css(".puzzle h2")) == ["Fair shares · 2 of 5"]
}

test "a spoiled puzzle can be started over, and an example ends it" {
  tab = open_tab("/")
  tab.click("Puzzles")
  tab.click("Lift the pile")
  tab.press_in("Spread load", "delete")
  expect tab.has_text(css(".puzzle"), "changes more than this puzzle allows")
  tab.click("Start over")
  expect reactions(tab) == ["20 kN up", "20 kN up"]
  tab.click("Examples")
  tab.click("A bare beam")
  expect tab.count(css(".puzzle")) == 0
}
