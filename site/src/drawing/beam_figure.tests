import test_tabs { BrowserTab, css, open_tab }
import ../testing/readers { direction_of, greatest, way_of }

with test_tabs

fn wall_labels(tab: BrowserTab) -> List<Text> {
  tab.texts(css(".wall-force text, .wall-moment text"))
}

test "a wall is drawn in place of A and B, with arrows the way that it acts" {
  tab = open_tab("/?beam=300.Lx300.10000x0.40.300.40")
  expect tab.count(css(".trestle, .pulls")) == 0 and wall_labels(tab) == ["22 kN", "48 kN·m"]
  expect direction_of(tab, ".wall-force polygon") == "up"
  expect way_of(tab, ".wall-moment") == "counterclockwise"
  expect tab.bounding_box(css(".wall")).x < tab.bounding_box(css(".beam")).x
  tab.click("Wall at right")
  expect wall_labels(tab) == ["22 kN", "18 kN·m"] and way_of(tab, ".wall-moment") == "clockwise"
  beam = tab.bounding_box(css(".beam"))
  expect (tab.bounding_box(css(".wall rect")).x - beam.x - beam.width).abs() < 0.5

  tab.visit("/?beam=300.Lx300.-10000x")
  expect wall_labels(tab) == ["10 kN, pulls down", "30 kN·m"]
  expect direction_of(tab, ".wall-force polygon") == "down"
  expect way_of(tab, ".wall-moment") == "clockwise"
  expect tab.count(css(".wall.pulls, #shape .pulls")) == 2
  tab.visit("/?beam=300.Lxx")
  expect wall_labels(tab) == ["0 kN", "0 kN·m"]
  expect tab.count(css(".wall-force polygon, .wall-moment path")) == 0
}

test "a support that carries nothing has its words, but no arrow" {
  tab = open_tab("/?beam=600.0.600x600.10000x")
  tab.resize(1366, 800)
  (a, b) = (".reaction:nth-child(1 of .reaction)", ".reaction:nth-child(2 of .reaction)")
  expect tab.texts(css("{a} text")) == ["0 kN", "light"] and tab.count(css("{a} polygon")) == 0
  expect tab.texts(css("{b} text")) == ["10 kN"] and direction_of(tab, "{b} polygon") == "up"
  expect greatest(tab) == ["Nothing bends this beam yet."]
}
