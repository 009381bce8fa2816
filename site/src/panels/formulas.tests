import test_tabs { css, open_tab }

with test_tabs

// The reaction at A is 2519/78 kN, and each row adds one thing to the row above.
test "the opening beam's stretches run from end to end, each with its formulas" {
  tab = open_tab("/")
  expect tab.texts(css("#formulas tbody tr")) == [
    "0 to 1.5 m −4x −2x²",
    "1.5 to 3 m −4x + 32.295 −2x² + 32.2949x − 48.442",
    "3 to 4 m −4x + 17.295 −2x² + 17.2949x − 3.442",
    "4 to 6.5 m −1.4x² + 7.2x − 5.105 −0.466667x³ + 3.6x² − 5.1051x + 26.424",
    "6.5 to 8 m −11x + 54.045 −5.5x² + 54.0449x − 101.734",
    "8 to 8.5 m −11x + 103.5 −5.5x² + 103.5x − 497.375",
    "8.5 to 10 m 10 10x − 100",
  ]
}

test "the formulas can be exact, and follow a change" {
  tab = open_tab("/")
  tab.click("Exact fractions")
  expect tab.texts(css("#formulas tbody tr"))[1]
    == "1.5 to 3 m −4x + 2519/78 −2x² + (2519/78)x − 2519/52"
  tab.press_in("Spread load", "delete")
  tab.press_in("Support A", "home")
  expect tab.texts(css("#formulas tbody tr"))
    == ["0 to 3 m 55/8 (55/8)x", "3 to 8 m −65/8 −(65/8)x + 45", "8 to 10 m 10 10x − 100"]
}
