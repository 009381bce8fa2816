import random
import test_tabs { BrowserTab, css, open_tab }
import ../testing/beams { opening_reactions }
import ../testing/gestures { choose, enter }
import ../testing/readers { reactions, turns }

with test_tabs

test "a puzzle is judged as the beam changes, and leads to the next" {
  tab = open_tab("/")
  choose(tab, "Puzzles", "Walk the plank")
  expect tab.has_text(css(".puzzle"), "Slide the point load")
    and not tab.has_text(css(".puzzle"), "Solved.")
  enter(tab, "Load 1 position", "5.5")
  expect tab.has_text(css(".puzzle"), "Solved.") and reactions(tab) == ["0 kN", "20 kN up"]
  tab.click("Next puzzle")
  expect tab.texts(css(".puzzle h2")) == ["Fair shares · 2 of 5"]
}

test "the serpent is the last puzzle, and is solved when the forces take turns" {
  tab = open_tab("/")
  tab.resize(1366, 800)
  choose(tab, "Puzzles", "The serpent")
  for i, meters in ["1", "6", "4", "9"] { enter(tab, "Load {i + 1} position", meters) }
  expect card(tab) == "The serpent · 5 of 5" and tab.has_text(css(".puzzle"), "Solved.")
  expect tab.count("Next puzzle") == 0 and reactions(tab) == ["6 kN up", "6 kN down"]
  expect turns(tab)
    == ["sagging to arching at 2.5 m", "arching to sagging at 5 m", "sagging to arching at 7.5 m"]
}

test "a spoiled puzzle can be started over, and an example ends it" {
  tab = open_tab("/")
  choose(tab, "Puzzles", "Lift the pile")
  tab.press_in("Spread load", "delete")
  expect tab.has_text(css(".puzzle"), "changes more than this puzzle allows")
  tab.click("Start over")
  expect reactions(tab) == ["20 kN up", "20 kN up"]
  choose(tab, "Examples", "A bare beam")
  expect tab.count(css(".puzzle")) == 0
}

fn card(tab: BrowserTab) -> Text? { tab.texts(css(".puzzle h2")).first() }

fn shows_the_plank(tab: BrowserTab) -> Bool {
  reactions(tab) == ["8 kN up", "12 kN up"]
    and card(tab) == "Walk the plank · 1 of 5"
    and tab.has_text(css(".puzzle"), "Slide the point load")
}

test "Undo and Redo go through the puzzles with their cards" {
  tab = open_tab("/")
  choose(tab, "Puzzles", "Walk the plank")
  tab.click("Next puzzle")
  tab.click("Undo")
  expect shows_the_plank(tab)
  tab.click("Undo")
  expect reactions(tab) == opening_reactions and card(tab) is none
  tab.click("Redo")
  expect shows_the_plank(tab)
}

test "undoing an example brings back the puzzle that it ended" {
  tab = open_tab("/")
  choose(tab, "Puzzles", "Walk the plank")
  choose(tab, "Examples", "One point load")
  tab.click("Undo")
  expect shows_the_plank(tab)
  tab.click("Redo")
  expect reactions(tab) == ["12 kN up", "6 kN up"] and card(tab) is none
}

test "the keys still redo after Undo has taken away the card that had the focus" {
  tab = open_tab("/")
  choose(tab, "Puzzles", "Walk the plank")
  tab.click("Next puzzle")
  for _ in 0..2 { tab.press("ctrl+z") }
  expect card(tab) is none
  tab.press("ctrl+shift+z")
  expect shows_the_plank(tab)
}

// "Fair shares" starts from the same beam as the triangle, so only the card tells them apart.
type Move = plank | fair_shares | triangle | nudge | pull | start_over | leave | undo | redo

fn make(tab: BrowserTab, move: Move) {
  match move {
    :plank => choose(tab, "Puzzles", "Walk the plank")
    :fair_shares => choose(tab, "Puzzles", "Fair shares")
    :triangle => choose(tab, "Examples", "A triangular load")
    :nudge => tab.press_in("Support B", "left")
    :pull => tab.drag("Support A", css(".beam"))
    :start_over => if card(tab) is not none { tab.click("Start over") }
    :leave => if card(tab) is not none { tab.click("Leave the puzzles") }
    :undo => if tab.is_enabled("Undo") { tab.click("Undo") }
    :redo => if tab.is_enabled("Redo") { tab.click("Redo") }
  }
}

data Seen { working: List<Text>, card: Text? }

fn seen(tab: BrowserTab) -> Seen {
  Seen { working: tab.texts(css("tbody tr")), card: card(tab) }
}

// The model is a list of the beams so far, each with the card that it last had.
fn expect_each_card_back(moves: [Move]) {
  tab = open_tab("/")
  var steps: List<Seen> = [seen(tab)], at = 0
  for move in moves + moves.map(_ => Move.undo) + moves.map(_ => Move.redo) {
    make(tab, move)
    now = seen(tab)
    if move is :undo | :redo {
      at = if move == :undo { max(at - 1, 0) } else { min(at + 1, steps.size - 1) }
      expect now == steps[at]
    } else if now.working == steps[at].working {
      steps[at] = now
    } else {
      at += 1
      steps = steps[..at] + [now]
    }
  }
}

// A few long walks are much quicker than hundreds of short ones that each open the page.
test "each beam comes back with the card that it last had" {
  set_time_limit(2m)
  var dice = random.new(each(1, 2, 3, 4))
  expect_each_card_back(List.filled_by(40, _ => Move.all[dice.below(Move.all.size)]))
}

test "that holds where a card comes or goes without the beam changing" {
  set_time_limit(2m)
  expect_each_card_back([:triangle, :fair_shares, :pull, :start_over, :nudge, :undo, :leave, :redo])
}

test "a couple that leaves A with nothing to carry doesn't solve the plank" {
  tab = open_tab("/")
  choose(tab, "Puzzles", "Walk the plank")
  tab.click("Add a couple")
  enter(tab, "Couple 1 moment", "-28")
  enter(tab, "Couple 1 position", "3")
  expect reactions(tab) == ["0 kN", "20 kN up"]
  expect tab.has_text(css(".puzzle"), "changes more than this puzzle allows")
}
