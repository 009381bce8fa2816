import test_tabs { BrowserTab, css, open_tab }
import ../testing/beams { heaviest_cantilever, lifting_b, straight_turn, tied_crest }
import ../testing/gestures { choose }
import ../testing/readers { greatest, notes, reactions, turns }

with test_tabs

test "each place that ties is listed with its own bend" {
  tab = open_tab(tied_crest)
  expect greatest(tab) == ["4 kN·m", "sagging at 0.667 m", "arching at 2 m"]
}

test "a crest that's half a micrometer from a join is one place" {
  tab = open_tab("/?beam=1000.0.1000x25.1x0.500.500.500.1000.500")
  expect greatest(tab) == ["625 kN·m", "sagging at 5 m"]
}

test "a turn with a straight length in it is given from end to end" {
  tab = open_tab(straight_turn)
  expect turns(tab) == ["sagging to arching at 2 to 4 m"]
}

test "B is flagged by name when it has to pull down" {
  tab = open_tab(lifting_b)
  expect reactions(tab) == ["30 kN up", "20 kN down"]
  expect tab.texts(css("#reactions .pulls dt")) == ["B"]
  expect notes(tab) == ["Support B has to pull down. Unless it's anchored, the beam tips off it."]
}

// A load of 1 N is right over B, and then a centimeter beyond it.
test "the slightest pull is flagged, and a reaction of nothing isn't" {
  tab = open_tab("/?beam=2000.0.1999x1999.1x")
  expect reactions(tab) == ["0 kN", "0.001 kN up"]
  expect tab.count(css(".pulls, #reactions .danger")) == 0
  tab.visit("/?beam=2000.0.1999x2000.1x")
  expect reactions(tab) == ["0.000001 kN down", "0.001 kN up"]
  expect tab.count(css("#reactions .danger")) == 1
}

// A carries 7.5 kN, so the crest is at 5/6 m, and is 7.5²/18. The second beam's is 1 × 5²/8.
test "a greatest moment of 3.125 kN·m is rounded up, wherever its crest falls" {
  tab = open_tab("/?beam=300.0.300xx0.90.100.90")
  expect greatest(tab) == ["3.13 kN·m", "sagging at 0.833 m"]
  expect tab.texts(css("#moment .strong")) == ["greatest 3.13"]
  tab.visit("/?beam=500.0.500xx0.10.500.10")
  expect greatest(tab) == ["3.13 kN·m", "sagging at 2.5 m"]
}

test "a peak at a jump says which side it's on, and both are listed if they tie" {
  tab = open_tab("/?beam=600.0.600xxx200.12000")
  expect reactions(tab) == ["2 kN up", "2 kN down"]
  expect tab.texts(css("#reactions .pulls dt")) == ["B"]
  expect tab.texts(css("#formulas tbody tr")) == ["0 to 2 m 2 2x", "2 to 6 m 2 2x − 12"]
  expect greatest(tab) == ["8 kN·m", "arching just right of 2 m"]
  expect turns(tab) == ["sagging to arching at 2 m"]
  tab.visit("/?beam=600.0.600xxx300.12000")
  expect greatest(tab) == ["6 kN·m", "sagging just left of 3 m", "arching just right of 3 m"]
}

test "opposite couples make a level peak between them, or nothing if they're at one place" {
  tab = open_tab("/?beam=600.0.600xxx200.-10000.400.10000")
  expect reactions(tab) == ["0 kN", "0 kN"] and turns(tab) == ["Nowhere on this beam."]
  expect greatest(tab) == ["10 kN·m", "sagging at 2 to 4 m"]
  tab.visit("/?beam=600.0.600xxx0.-10000.600.10000")
  expect greatest(tab) == ["10 kN·m", "sagging at 0 to 6 m"]
  tab.visit("/?beam=600.0.600xxx200.-10000.200.10000")
  expect greatest(tab) == ["Nothing bends this beam yet."]
}

test "level peaks that meet at a jump are each given from end to end" {
  tab = open_tab("/?beam=600.0.600xxx100.-10000.300.20000.500.-10000")
  expect greatest(tab) == ["10 kN·m", "sagging at 1 to 3 m", "arching at 3 to 5 m"]
  expect turns(tab) == ["sagging to arching at 3 m"]
}

test "a jump that doesn't cross zero is no turn" {
  tab = open_tab("/?beam=600.0.600xx0.80.600.80x100.-6000")
  expect reactions(tab) == ["23 kN up", "25 kN up"] and turns(tab) == ["Nowhere on this beam."]
  expect greatest(tab) == ["39.06 kN·m", "sagging at 2.875 m"]
  expect tab.texts(css("#moment .label")) == ["greatest 39.06", "19", "25"]
}

test "a cantilever gives the textbook's answers, with the wall at either end" {
  tab = open_tab("/")
  choose(tab, "Examples", "A cantilever")
  expect reactions(tab) == ["22 kN up", "48 kN·m counterclockwise"]
  expect notes(tab) == ["The wall doesn't have to pull down."]
  expect tab.texts(css(".formula")) == ["−4x + 22", "−2x² + 22x − 48"]
  expect greatest(tab) == ["48 kN·m", "arching at 0 m"] and turns(tab) == ["Nowhere on this beam."]
  tab.click("Wall at right")
  expect reactions(tab) == ["22 kN up", "18 kN·m clockwise"]
  expect tab.texts(css(".formula")) == ["−4x", "−2x²"]
  expect greatest(tab) == ["18 kN·m", "arching at 3 m"]
}

test "a wall that pulls down is flagged, with no talk of tipping" {
  tab = open_tab("/?beam=400.Lx400.-5000xx0.7000.200.-30000")
  expect reactions(tab) == ["5 kN down", "3 kN·m counterclockwise"]
  expect tab.texts(css("#reactions .pulls dd")) == ["5 kN down"]
  expect notes(tab) == ["The wall has to pull down."]
  expect tab.texts(css("#formulas tbody tr")) == ["0 to 2 m −5 −5x − 10", "2 to 4 m −5 −5x + 20"]
  expect greatest(tab) == ["20 kN·m", "arching just left of 2 m"]
  expect turns(tab) == ["arching to sagging at 2 m"]
}

test "a wall's zero has no direction, and a couple on the wall bends nothing" {
  tab = open_tab("/?beam=400.Rxx")
  expect reactions(tab) == ["0 kN", "0 kN·m"] and tab.count(css("#reactions .danger")) == 0
  tab.visit("/?beam=400.Rxxx400.1")
  expect reactions(tab) == ["0 kN", "0.001 kN·m clockwise"]
  expect greatest(tab) == ["Nothing bends this beam yet."]
}

test "the heaviest cantilever is worked out exactly" {
  tab = open_tab(heaviest_cantilever("L", 2000))
  expect reactions(tab) == ["1600 kN up", "24000 kN·m counterclockwise"]
  expect tab.texts(css(".formula")) == ["−50x + 1600", "−25x² + 1600x − 24000"]
  expect greatest(tab) == ["24000 kN·m", "arching at 0 m"]
}
