import test_tabs { css, open_tab }

with test_tabs

// The loads are 15, 10, 16, 18.75 and 22 kN, and their moment about A is 321.458 kN·m.
test "the opening beam shows the answers that were worked out by hand" {
  tab = open_tab("/")
  expect tab.texts(css("#reactions dd")) == ["32.29 kN up", "49.46 kN up"]
  expect tab.texts(css(".reaction text")) == ["32.29 kN", "49.46 kN"]
  expect tab.texts(css("#greatest p")) == ["33.93 kN·m", "sagging at 4.294 m"]
  expect tab.texts(css("#turns p"))
    == ["arching to sagging at 1.673 m", "sagging to arching at 7.288 m"]
}
