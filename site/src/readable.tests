// The words and numbers in the figure of the beam, where they're in each other's way.
import test_tabs { BoundingBox, BrowserTab, css, open_tab }
import ./drawing/crowds { some_crowds }
import ./editing/link
import ./statics/beam { Beam }
import ./testing/gestures { mouse }
import ./testing/readers { figure, is_within, load_labels, reactions }

with test_tabs

const drawn = ".beam, .load, .knob, .stalk, .arc, .head, .trestle path, .wall, .ruler"
const reaction_arrows = ".reaction polygon, .wall-force polygon"

// Whether each match is whole, with nothing that crosses it.
fn are_readable(tab: BrowserTab, target: Str) -> Bool {
  whole = tab.bounding_box(css(figure))
  all = tab.bounding_boxes(css("{figure} :is(text, {drawn}, {reaction_arrows})"))
  tab.bounding_boxes(target)
    .all(box => is_within(box, whole) and all.count(other => other.overlaps(box)) == 1)
}

fn label(text: Str) -> Text { css("{figure} > .label", text: text) }

fn middle(box: BoundingBox) -> F64 { box.x + box.width / 2.0 }

test "two loads that are close together each have a number, on their own side" {
  tab = open_tab("/?beam=1000.0.1000x500.10000.530.12000x")
  tab.resize(each(1366, 390), 800)
  expect load_labels(tab) == ["10 kN", "12 kN"] and are_readable(tab, css("{figure} > .label"))
  between = tab.bounding_boxes(css(".load")).sum(middle) / 2.0
  expect middle(tab.bounding_box(label("10 kN"))) < between
  expect middle(tab.bounding_box(label("12 kN"))) > between
}

test "equal loads at one place share a label with their count, until one is dragged away" {
  tab = open_tab("/?beam=600.0.600x300.10000.300.10000x")
  expect load_labels(tab) == ["2 × 10 kN"]
  mouse.slide(tab, "Load 2", -1.0)
  expect load_labels(tab) == ["10 kN", "10 kN"]
}

// The size of each load that the labels tell of, with a shared label's as often as it counts.
fn forces_told(tab: BrowserTab) -> List<Text> {
  tab.texts(css("{figure} > .label")).filter(text => text.ends_with("kN")).flat_map(text => {
    (first, rest) = text.cut_text(" × ")
    List.filled(first.to_int() else 1, Text(rest else first))
  })
}

fn forces_on(beam: Beam) -> List<Text> { beam.loads.map(load => "{load.force.abs() / 1000} kN") }

test "every load and couple of a crowded beam is told by a label that can be read" {
  set_time_limit(2m)
  tab = open_tab("/")
  tab.resize(each(1366, 390), 800)
  for beam in some_crowds(20) {
    tab.visit("/?beam={link.encode(beam)}")
    expect forces_told(tab).sorted() == forces_on(beam).sorted()
    labels = css("{figure} > .label.strong")
    expect tab.texts(labels).count(text => text.ends_with("kN·m")) == beam.couples.size
    expect tab.count(labels) == 0 or are_readable(tab, labels)
  }
}

test "only loads that are equal and at one place are counted together" {
  tab = open_tab("/?beam=600.0.600x300.10000.300.-10000.300.12000.300.10000.310.10000.300.10000x")
  expect load_labels(tab) == ["3 × 10 kN", "10 kN", "12 kN", "10 kN"]
}

test "a label that's hemmed in by its neighbors has a line to its knob" {
  tab = open_tab("/?beam=1000.0.1000x480.25000.500.5000.520.26000x")
  tab.resize(390, 800)
  expect load_labels(tab) == ["25 kN", "5 kN", "26 kN"] and are_readable(tab, label("5 kN"))
  line = tab.bounding_box(css(".leader"))
  knob = tab.bounding_box(css("[aria-label='Load 2'] .reach"))
  expect line.x < knob.x + knob.width and knob.x < line.x + line.width
  expect line.y < knob.y + knob.height and knob.y < line.y + line.height
}

// What can be read of A and of B, without the letter that says whose it is.
fn words(tab: BrowserTab) -> List<List<Text>> {
  expect are_readable(tab, css(".reaction text"))
  [1, 2].map(
    n => tab.texts(css(".reaction:nth-child({n} of .reaction) text"))
      .filter(text => not text.ends_with(":"))
  )
}

test "an upward load at a support hides neither its force nor its flag" {
  tab = open_tab("/?beam=600.100.500x100.-50000.300.20000x")
  tab.resize(each(1366, 390), 800)
  expect words(tab) == [["pulls down", "40 kN"], ["10 kN"]] and are_readable(tab, label("50 kN"))
  tab.visit("/?beam=630.0.630x30.-21000x")
  expect words(tab) == [["pulls down", "20 kN"], ["pulls down", "1 kN", "light"]]
  expect are_readable(tab, label("21 kN")) and tab.texts(css(".trestle.pulls text")) == ["A", "B"]
}

test "on a phone, neither an upward load nor a couple hides a light support's words" {
  (address, text) = each(
    ("/?beam=600.100.500x100.-25000x100.125.500.125", "25 kN"),
    ("/?beam=600.0.200x100.25000xx0.-25000", "25 kN·m"),
  )

  tab = open_tab(address)
  tab.resize(390, 800)
  expect words(tab) == [["0 kN", "light"], ["25 kN"]] and are_readable(tab, label(text))
  expect tab.count(css(".reaction.is-light:not(.pulls) text", text: "light")) == 1
}

// Each of these has long upward arrows, which leave no gap as wide as a support's words on a phone.
fn fence(supports: Str) -> Text {
  loads = [0, 120, 240, 360, 480, 600].map(cm => "{cm}.-100000").join(".")
  "600.{supports}x{loads}xx60.-500000.180.-500000.420.-500000.540.-500000"
}

// The results give each force with its direction, and name any light support.
fn words_due(tab: BrowserTab) -> List<Text> {
  var due = List.filled(tab.count(css("#reactions .is-light dt")), Text("light"))
  for result in reactions(tab) {
    [amount, unit, ..] = result.words().list() else panic("a result has a unit")
    due.push("{amount} {unit}")
    if result.ends_with("down") { due.push("pulls down") }
  }

  due
}

test "every support's force and flags can be read, however crowded the beam is" {
  set_time_limit(2m)
  tab = open_tab("/")
  tab.resize(each(1366, 390, 320), 800)
  all = css(".reaction text, .wall-force text, .wall-moment text")
  fences = ["0.600", "0.10", "0.400", "L", "R"].map(fence)
  for address in fences + some_crowds(15).map(link.encode) {
    tab.visit("/?beam={address}")
    shown = tab.texts(all).filter(text => not text.ends_with(":"))
    expect shown.flat_map(text => text.split_text(", ").list().map(word => Text(word))).sorted()
      == words_due(tab).sorted()
    expect are_readable(tab, all)
  }
}

test "words that have left their place, or whose supports are close, say whose they are" {
  tab = open_tab("/?beam=600.100.500x100.-50000.300.20000x")
  tab.resize(390, 800)
  expect tab.texts(css(".reaction text")) == ["pulls down", "A:", "40 kN", "10 kN"]
  flag = tab.bounding_box(css(".reaction text", text: "pulls down"))
  expect (middle(flag) - middle(tab.bounding_box(css(".trestle.pulls")))).abs() < 50.0
  tab.visit("/?beam=600.290.300x100.10000x")
  expect tab.texts(css(".reaction text")) == ["A:", "200 kN", "pulls down", "B:", "190 kN"]
}
