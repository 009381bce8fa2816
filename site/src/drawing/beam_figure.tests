import test_tabs { BrowserTab, css, open_tab }
import ../gestures { reactions, warnings }

with test_tabs

fn second_corner(tab: BrowserTab) -> Text? { tab.attribute("Corner 2", "aria-valuetext") }

test "a new corner goes where it leaves the answers alone, by Add or by the plus" {
  tab = open_tab("/?beam=600.0.600xx0.0.600.125")
  for target in ["Add a corner", css(".bud")] {
    tab.click(target)
    expect reactions(tab) == ["12.5 kN up", "25 kN up"]
    expect tab.texts(css("#greatest p")) == ["28.87 kN·m", "sagging at 3.464 m"]
    expect second_corner(tab) == "6 kN/m at 2.88 m" and warnings(tab).is_empty()
    tab.click("Undo")
  }
}

test "a new corner goes in the middle if that's exact" {
  tab = open_tab("/?beam=600.0.600xx0.0.600.120")
  tab.click("Add a corner")
  expect second_corner(tab) == "6 kN/m at 3 m" and warnings(tab).is_empty()
}

const no_exact_place = "/?beam=600.0.600xx0.0.600.7"

test "a new corner that has no exact place warns that the load has changed" {
  tab = open_tab(no_exact_place)
  tab.click("Add a corner")
  expect second_corner(tab) == "0.3 kN/m at 3 m" and reactions(tab)[0] == "0.63 kN up"
  expect warnings(tab)
    == ["Corner 2 had to be rounded, so the spread load has changed. Undo puts it back."]
  tab.click("Undo")
  expect reactions(tab)[0] == "0.7 kN up"
}

// The exact formulas, without the repeats that come of cutting a stretch in two.
fn formulas(tab: BrowserTab) -> Set<Text> { Set.of(tab.texts(css(".formula"))) }

type Way = button | click | tap

test "each way of adding a corner warns just when a formula changes" {
  set_time_limit(2m)
  tab = open_tab("/")
  for outline in ["0.40.599.40", "50.125.530.5", "0.0.600.7", "0.1.599.3", "100.1.600.0"] {
    for way in Way.all {
      tab.visit("/?beam=600.0.600xx{outline}")
      tab.click("Exact fractions")
      before = formulas(tab)
      match way {
        :button => tab.click("Add a corner")
        :click => tab.click(css(".bud"))
        :tap => tab.tap(css(".bud"))
      }

      expect tab.count("Corner 3") == 1
      expect warnings(tab).size == if formulas(tab) == before { 0 } else { 1 }
    }
  }
}
