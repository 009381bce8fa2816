import test_tabs { css, open_tab }
import ../gestures { lifting_b, straight_turn, tied_crest }

with test_tabs

test "each place that ties is listed with its own bend" {
  tab = open_tab(tied_crest)
  expect tab.texts(css("#greatest p")) == ["4 kN·m", "sagging at 0.667 m", "arching at 2 m"]
}

test "a crest that's half a micrometer from a join is one place" {
  tab = open_tab("/?beam=1000.0.1000x25.1x0.500.500.500.1000.500")
  expect tab.texts(css("#greatest p")) == ["625 kN·m", "sagging at 5 m"]
}

test "a turn with a straight length in it is given from end to end" {
  tab = open_tab(straight_turn)
  expect tab.texts(css("#turns p")) == ["sagging to arching at 2 to 4 m"]
}

test "B is flagged by name when it has to pull down" {
  tab = open_tab(lifting_b)
  expect tab.texts(css("#reactions dd")) == ["30 kN up", "20 kN down"]
  expect tab.texts(css("#reactions .pulls dt")) == ["B"]
  expect tab.texts(css("#reactions .alert"))
    == ["Support B has to pull down. Unless it's anchored, the beam tips off it."]
}

// A load of 1 N is right over B, and then a centimeter beyond it.
test "the slightest pull is flagged, and a reaction of nothing isn't" {
  tab = open_tab("/?beam=2000.0.1999x1999.1x")
  expect tab.texts(css("#reactions dd")) == ["0 kN", "0.001 kN up"]
  expect tab.count(css(".pulls, #reactions .danger")) == 0
  tab.visit("/?beam=2000.0.1999x2000.1x")
  expect tab.texts(css("#reactions dd")) == ["0.000001 kN down", "0.001 kN up"]
  expect tab.count(css("#reactions .danger")) == 1
}

// A carries 7.5 kN, so the crest is at 5/6 m, and is 7.5²/18. The second beam's is 1 × 5²/8.
test "a greatest moment of 3.125 kN·m is rounded up, wherever its crest falls" {
  tab = open_tab("/?beam=300.0.300xx0.90.100.90")
  expect tab.texts(css("#greatest p")) == ["3.13 kN·m", "sagging at 0.833 m"]
  expect tab.texts(css("#moment .strong")) == ["greatest 3.13"]
  tab.visit("/?beam=500.0.500xx0.10.500.10")
  expect tab.texts(css("#greatest p")) == ["3.13 kN·m", "sagging at 2.5 m"]
}
