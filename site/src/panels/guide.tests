import test_tabs { css, open_tab }

test "the guide tells of walls and couples, and that the moment can peak at either" with test_tabs {
  tab = open_tab("/")
  for words in [
    "A wall gives a moment",
    "The moment jumps at a couple",
    "or else at a couple or a wall",
  ] {
    expect tab.has_text(css("[aria-label=Guide]"), words)
  }
}

test "the guide says what amber means" with test_tabs {
  expect open_tab("/")
    .texts(css("[aria-label=Guide] li"))
    .has("Amber marks a light support, which carries at most a twentieth of what the other does.")
}
