import test_tabs { css, open_tab }

with test_tabs

test "every force is listed with its moment, and the totals are zero" {
  tab = open_tab("/")
  expect tab.texts(css("#balance tbody tr")) == [
    "Load 1 −15 3 −22.5",
    "Load 2 −10 10 −85",
    "Spread, 0 to 4 m −16 2 −8",
    "Spread, 4 to 6.5 m −18.75 5.444 −73.96",
    "Spread, 6.5 to 8.5 m −22 7.5 −132",
    "Support A 32.29 1.5 0",
    "Support B 49.46 8 321.46",
    "Total 0 0",
  ]
}

test "a piece of the outline that weighs nothing has no line" {
  tab = open_tab("/")
  tab.press_in("Corner 2", "end")
  expect tab.texts(css("#balance tbody tr"))[2..] == [
    "Spread, 0 to 6.5 m −26 3.25 −45.5",
    "Spread, 6.5 to 8.5 m −22 7.5 −132",
    "Support A 29.15 1.5 0",
    "Support B 43.85 8 285",
    "Total 0 0",
  ]
}

test "a couple has a line of its own, with no force" {
  tab = open_tab("/?beam=600.0.600xxx200.12000")
  expect tab.texts(css("#balance tbody tr"))
    == ["Couple 1 0 2 12", "Support A 2 0 0", "Support B −2 6 −12", "Total 0 0"]
}

test "with a wall, the moments are taken about it, and it has two lines" {
  tab = open_tab("/?beam=400.Lx400.-5000xx0.7000.200.-30000")
  expect tab.texts(css("#balance th")).last() == "Moment about the wall, kN·m"
  expect tab.texts(css("#balance tbody tr")) == [
    "Load 1 5 4 20",
    "Couple 1 0 0 7",
    "Couple 2 0 2 −30",
    "Wall's force −5 0 0",
    "Wall's moment 0 0 3",
    "Total 0 0",
  ]

  tab.visit("/?beam=300.Rx100.10000x0.40.300.40")
  expect tab.texts(css("#balance tbody tr")) == [
    "Load 1 −10 1 20",
    "Spread, 0 to 3 m −12 1.5 18",
    "Wall's force 22 3 0",
    "Wall's moment 0 3 −38",
    "Total 0 0",
  ]

  tab.visit("/")
  expect tab.texts(css("#balance th")).last() == "Moment about A, kN·m"
}
