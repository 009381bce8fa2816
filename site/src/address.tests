import test_tabs { BrowserTab, css, open_tab, wait }
import ./testing/beams { opening_reactions, support_y }
import ./testing/gestures { enter, mouse }
import ./testing/readers { reactions }

with test_tabs

test "a reload keeps the beam" {
  tab = open_tab("/")
  enter(tab, "Support B position", "9.5")
  wait(300ms)
  expect tab.is_focused("Support B position")
  tab.reload()
  expect reactions(tab) == ["41.57 kN up", "40.18 kN up"]
}

test "a link opens its beam, and one that's copied has the latest change" {
  tab = open_tab("/?beam=800.0.600x800.6000x")
  expect reactions(tab) == ["2 kN down", "8 kN up"]
  tab.type("Load 1 force", "-3")
  tab.click("Copy a link")
  copied = tab.copied() else ""
  expect copied.starts_with("http") and copied.ends_with("/?beam=800.0.600x800.-3000x")
}

test "a damaged link says so, and opens the usual beam" {
  tab = open_tab("/?beam=800.600.600xx")
  expect reactions(tab) == opening_reactions
  expect tab.has_text(css(".toast"), "couldn't be read")
}

test "a reload right after a change keeps it" {
  tab = open_tab("/")
  enter(tab, "Support B position", "9.5")
  tab.reload()
  expect reactions(tab) == ["41.57 kN up", "40.18 kN up"]
}

// The pause afterward keeps one change from running into the next.
fn expect_address(tab: BrowserTab, beam: Str) {
  expect tab.address() == "/?beam={beam}"
  wait(300ms)
}

test "the address has each kind of change as soon as it's finished" {
  tab = open_tab("/?beam=1000.0.800x300.5000x")
  mouse.pull(tab, (8.0, support_y), (1.0, support_y))
  for meters in 2..=9 { mouse.move_to(tab, (F64(meters), support_y)) }
  tab.pointer_up()
  expect_address(tab, "1000.0.900x300.5000x")
  for _ in 0..3 { tab.press_in("Load 1", "right") }
  expect_address(tab, "1000.0.900x330.5000x")
  enter(tab, "Load 1 force", "7")
  expect_address(tab, "1000.0.900x330.7000x")
  tab.click("Add a spread load")
  expect_address(tab, "1000.0.900x330.7000x250.50.750.50")
  tab.click("Undo")
  expect_address(tab, "1000.0.900x330.7000x")
}

test "a key that's held down doesn't change the address at every repeat" {
  tab = open_tab("/?beam=1000.0.800x300.5000x")
  tab.focus("Load 1")
  tab.key_down("right")
  var addresses = Set<Text>()
  for _ in 1..12 {
    tab.key_repeat("right")
    addresses.add(tab.address())
  }

  expect addresses.size <= 5
  wait(300ms)
  expect tab.address() == "/?beam=1000.0.800x420.5000x"
}
