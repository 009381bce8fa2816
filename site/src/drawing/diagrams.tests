import test_tabs { BrowserTab, css, open_tab }

with test_tabs

// How far along the drawn beam the middle of each match is, in thousandths of its length.
fn places(tab: BrowserTab, selector: Str) -> List<F64> {
  beam = tab.bounding_box(css(".beam"))
  tab.bounding_boxes(css(selector))
    .map(box => ((box.x + box.width / 2.0 - beam.x) / beam.width * 1000.0).round())
}

test "the marks stand under the right places on the beam" {
  tab = open_tab("/")
  expect places(tab, "#moment .peak") == [429.0]
  expect places(tab, "#shear .zero") == [429.0]
  expect places(tab, "#moment .turn") == [167.0, 729.0]
  expect places(tab, "#moment .bend-sagging") == [448.0]
}

test "the diagrams give their values at each break" {
  tab = open_tab("/")
  expect tab.texts(css("#shear .label"))
    == ["4.294 m", "10", "−6", "26.29", "20.29", "5.29", "1.29", "−17.46", "−33.96", "15.5"]
  expect tab.texts(css("#moment .label"))
    == ["greatest 33.93", "1.673 m", "7.288 m", "−4.5", "30.44", "17.18", "−21.38", "−15"]
}

test "sagging is drawn above the axis until the diagram is flipped" {
  tab = open_tab("/")
  expect tab.bounding_box(css(".peak")).y < tab.bounding_boxes(css("#moment .turn"))[0].y
  tab.click("Draw sagging downward")
  expect tab.bounding_box(css(".peak")).y > tab.bounding_boxes(css("#moment .turn"))[0].y
}

test "the bent beam rests on its supports, and sags between its turns" {
  tab = open_tab("/")
  expect places(tab, "#shape .prop") == [150.0, 800.0]
  expect places(tab, "#shape .turn") == [167.0, 729.0]
  expect tab.texts(css("#shape text")) == ["arching", "sagging", "arching"]
  sag = tab.bounding_box(css("#shape .bend-sagging polyline"))
  expect sag.y + sag.height > tab.bounding_boxes(css("#shape .prop"))[0].y + 15.0
}
