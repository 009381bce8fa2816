import test_tabs { css, open_tab, wait }
import ./gestures { enter, opening_reactions, reactions }

with test_tabs

test "a reload keeps the beam" {
  tab = open_tab("/")
  enter(tab, "Support B position", "9.5")
  wait(300ms)
  expect tab.is_focused("Support B position")
  tab.reload()
  expect reactions(tab) == ["41.57 kN up", "40.18 kN up"]
}

test "a link opens its beam, and one that's copied has the latest change" {
  tab = open_tab("/?beam=800.0.600x800.6000x")
  expect reactions(tab) == ["2 kN down", "8 kN up"]
  tab.type("Load 1 force", "-3")
  tab.click("Copy a link")
  copied = tab.copied() else ""
  expect copied.starts_with("http") and copied.ends_with("/?beam=800.0.600x800.-3000x")
}

test "a damaged link says so, and opens the usual beam" {
  tab = open_tab("/?beam=800.600.600xx")
  expect reactions(tab) == opening_reactions
  expect tab.has_text(css(".toast"), "couldn't be read")
}

test "a reload right after a change keeps it" {
  tab = open_tab("/")
  enter(tab, "Support B position", "9.5")
  tab.reload()
  expect reactions(tab) == ["41.57 kN up", "40.18 kN up"]
}
