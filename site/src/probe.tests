import test_tabs { BrowserTab, css, open_tab }
import ./testing/gestures { mouse, x_at }

with test_tabs

fn cut_at(tab: BrowserTab, meters: F64) -> List<Text> {
  tab.point_at(css("#moment svg"), x_at(tab, meters), 20.0)
  tab.texts(css(".reading"))
}

test "pointing at a diagram reads both of them, and picks out the formulas that apply" {
  tab = open_tab("/")
  expect cut_at(tab, 2.03) == ["V = 24.29 kN at 2 m", "M = 8.15 kN·m at 2 m"]
  expect tab.texts(css("#formulas .at-cut")) == ["1.5 to 3 m"]
  expect tab.count(css(".free-body .bend-sagging")) == 1
  mouse.move_to(tab, (5.0, 20.0))
  expect tab.count(css(".reading, .free-body")) == 0
}

test "the shear is given on both sides of a jump, and nothing is read past the ends" {
  tab = open_tab("/")
  expect cut_at(tab, 8.0) == ["V = −33.96 → 15.5 kN at 8 m", "M = −21.38 kN·m at 8 m"]
  expect cut_at(tab, 10.4) == ["V = 10 → 0 kN at 10 m", "M = 0 kN·m at 10 m"]
  expect cut_at(tab, -0.4) == ["V = 0 kN at 0 m", "M = 0 kN·m at 0 m"]
}

test "a positive shear pushes the cut face down, and a negative one pushes it up" {
  tab = open_tab("/")
  beam = tab.bounding_box(css(".beam"))
  _ = cut_at(tab, 2.0)
  expect tab.bounding_box(css(".free-body .shear text")).y > beam.y
  _ = cut_at(tab, 7.0)
  expect tab.bounding_box(css(".free-body .shear text")).y < beam.y
}

test "the keys move the cut" {
  tab = open_tab("/")
  tab.press_in("Shear force diagram", "right")
  tab.press("left")
  expect tab.texts(css("#shear .reading")) == ["V = −3.44 kN at 4.9 m"]
  tab.focus("Beam length")
  expect tab.count(css(".reading")) == 0
}

test "a finger leaves its cut in place, until it touches the beam" {
  tab = open_tab("/")
  tab.tap("Bending moment diagram")
  expect tab.texts(css("#moment .reading")) == ["M = 32.57 kN·m at 5 m"]
  tab.tap("Shear force diagram")
  expect tab.count(css(".reading")) == 2
  tab.tap("Support A")
  expect tab.count(css(".reading")) == 0
}

test "sagging turns the cut face counterclockwise, and arching turns it clockwise" {
  tab = open_tab("/")
  beam = tab.bounding_box(css(".beam"))
  _ = cut_at(tab, 4.0)
  expect tab.bounding_box(css(".curl + path")).y < beam.y
  _ = cut_at(tab, 9.0)
  expect tab.bounding_box(css(".curl + path")).y > beam.y
}

test "the keys stop at a load, though the beam's middle isn't a round number" {
  tab = open_tab("/?beam=450.0.450x200.9000x")
  for _ in 0..4 { tab.press_in("Shear force diagram", "left") }
  expect tab.texts(css("#shear .reading")) == ["V = 5 → −4 kN at 2 m"]
}

test "pointing right at a load cuts there, and not at its neighbor" {
  tab = open_tab("/?beam=1000.0.1000x496.5000.500.10000x")
  expect cut_at(tab, 5.0) == ["V = 2.52 → −7.48 kN at 5 m", "M = 37.4 kN·m at 5 m"]
}

test "the moment is given on both sides of a couple, but only within the beam at an end" {
  tab = open_tab("/?beam=1000.0.1000xxx200.20000.500.4000.500.-4000")
  expect cut_at(tab, 2.0) == ["V = 2 kN at 2 m", "M = 4 → −16 kN·m at 2 m"]
  expect tab.count(css("#moment .dot")) == 2 and tab.count(css(".free-body .bend-sagging")) == 1
  expect cut_at(tab, 5.0) == ["V = 2 kN at 5 m", "M = −10 kN·m at 5 m"]
  tab.visit("/?beam=1000.0.1000xxx0.-3000.1000.13000")
  expect cut_at(tab, 0.0) == ["V = 0 → 1 kN at 0 m", "M = 3 kN·m at 0 m"]
  expect cut_at(tab, 10.0) == ["V = 1 → 0 kN at 10 m", "M = 13 kN·m at 10 m"]
}
