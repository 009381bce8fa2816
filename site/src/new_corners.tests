// Adding a corner to the spread load, by Add or from a plus.
import test_tabs { BrowserTab, css, open_tab }
import ./testing/gestures { middle_of, mouse }
import ./testing/readers { greatest, reactions, says, warnings }

with test_tabs

test "a new corner goes where it leaves the answers alone, by Add or by the plus" {
  tab = open_tab("/?beam=600.0.600xx0.0.600.125")
  for target in ["Add a corner", css(".plus")] {
    tab.click(target)
    expect reactions(tab) == ["12.5 kN up", "25 kN up"]
    expect greatest(tab) == ["28.87 kN·m", "sagging at 3.464 m"]
    expect says(tab, "Corner 2") == "6 kN/m at 2.88 m" and warnings(tab).is_empty()
    tab.click("Undo")
  }
}

test "a new corner goes in the middle if that's exact" {
  tab = open_tab("/?beam=600.0.600xx0.0.600.120")
  tab.click("Add a corner")
  expect says(tab, "Corner 2") == "6 kN/m at 3 m" and warnings(tab).is_empty()
}

const no_exact_place = "/?beam=600.0.600xx0.0.600.7"

test "a new corner that has no exact place warns that the load has changed" {
  tab = open_tab(no_exact_place)
  tab.click("Add a corner")
  expect says(tab, "Corner 2") == "0.3 kN/m at 3 m" and reactions(tab)[0] == "0.63 kN up"
  expect warnings(tab)
    == ["Corner 2 had to be rounded, so the spread load has changed. Undo puts it back."]
  tab.click("Undo")
  expect reactions(tab)[0] == "0.7 kN up"
}

// The exact formulas, without the repeats that come of cutting a stretch in two.
fn formulas(tab: BrowserTab) -> Set<Text> { Set.of(tab.texts(css(".formula"))) }

type Way = button | click | tap

test "each way of adding a corner warns just when a formula changes" {
  set_time_limit(2m)
  tab = open_tab("/")
  for outline in ["0.40.599.40", "50.125.530.5", "0.0.600.7", "0.1.599.3", "100.1.600.0"] {
    for way in Way.all {
      tab.visit("/?beam=600.0.600xx{outline}")
      tab.click("Exact fractions")
      before = formulas(tab)
      match way {
        :button => tab.click("Add a corner")
        :click => tab.click(css(".plus"))
        :tap => tab.tap(css(".plus"))
      }

      expect tab.count("Corner 3") == 1
      expect warnings(tab).size == if formulas(tab) == before { 0 } else { 1 }
    }
  }
}

fn center(tab: BrowserTab, selector: Str) -> List<F64> {
  box = tab.bounding_box(css(selector))
  [box.x + box.width / 2.0, box.y + box.height / 2.0].map(pixels => (pixels * 10.0).round())
}

test "a plus is drawn where its corner will go" {
  tab = open_tab("/")
  for address in ["/?beam=600.0.600xx0.0.599.0", "/?beam=600.0.600xx0.0.600.111", no_exact_place] {
    tab.visit(address)
    plus = center(tab, ".plus")
    tab.click(css(".plus"))
    expect center(tab, "[aria-label='Corner 2']") == plus
  }
}

test "a piece of the outline that's too short on the screen has no plus" {
  tab = open_tab("/?beam=1000.0.1000xx0.40.100.40.1000.40")
  for (width, meters) in [(1366, "0.5, 5.5"), (390, "5.5")] {
    tab.resize(width, 800)
    pluses = tab.bounding_boxes(css(".plus")).map(box => middle_of(tab, box))
    expect pluses.map(place => place.0.to_fixed(1)).join(", ") == meters
  }
}

test "an outline that has all ten corners has no plus" {
  nine = List.filled_by(9, meters => "{meters * 100}.40").join(".")
  tab = open_tab("/?beam=1000.0.1000xx{nine}")
  tab.resize(1366, 800)
  expect tab.count(css(".plus")) == 8
  tab.visit("/?beam=1000.0.1000xx{nine}.1000.40")
  expect tab.count("Corner 10") == 1 and tab.count(css(".plus")) == 0
}

test "a plus that's pulled or canceled gives no warning, but a shaky click does" {
  tab = open_tab("/?beam=1000.0.1000xx0.0.1000.7")
  plus = (5.0, 130.0)
  mouse.drag(tab, plus, (5.0, 100.0))
  expect says(tab, "Corner 2") == "5 kN/m at 5 m"
  tab.click("Undo")
  mouse.pull(tab, plus, plus)
  tab.press("escape")
  tab.pointer_up()
  expect tab.count("Corner 3") == 0 and warnings(tab).is_empty()
  mouse.drag(tab, plus, (5.04, 133.0))
  expect says(tab, "Corner 2") == "0.3 kN/m at 5 m" and warnings(tab).size == 1
}
