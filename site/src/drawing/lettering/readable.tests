// The words and numbers in the figure of the beam, where they're in each other's way.
import test_tabs { BoundingBox, BrowserTab, css, open_tab }
import ../../editing/link
import ../../statics/beam { Beam }
import ../../testing/beams { heaviest_cantilever }
import ../../testing/gestures { enter, mouse }
import ../../testing/readers { figure, load_labels, reactions }
import ../crowds { some_crowds }

with test_tabs

// All that's drawn or written in the figure.
const everything = "text, .beam, .load, .knob, .stalk, .arc, .head, .trestle path, .wall, .ruler, "
  + ".reaction polygon, .wall-force polygon"

// Whether the target has matches, and each is whole, with nothing else among `of` that crosses it.
fn are_clear(tab: BrowserTab, target: Str, of: Str = everything) -> Bool {
  whole = tab.bounding_box(css(figure))
  (words, others) = (tab.bounding_boxes(target), tab.bounding_boxes(css("{figure} :is({of})")))
  not words.is_empty() and words.all(box => {
    itself = if others.has(box) { 1 } else { 0 }
    is_within(box, whole) and others.count(other => other.overlaps(box)) == itself
  })
}

fn is_within(inner: BoundingBox, outer: BoundingBox) -> Bool {
  outer.x <= inner.x
    and inner.x + inner.width <= outer.x + outer.width
    and outer.y <= inner.y
    and inner.y + inner.height <= outer.y + outer.height
}

// The one label of a load, a couple or a corner that has this text.
fn label(tab: BrowserTab, text: Str) -> Text {
  target = css("{figure} > .label", text: text)
  expect tab.count(target) == 1
  target
}

fn middle(box: BoundingBox) -> F64 { box.x + box.width / 2.0 }

test "two loads that are close together each have a number, on their own side" {
  tab = open_tab("/?beam=1000.0.1000x500.10000.530.12000x")
  tab.resize(each(1366, 390), 800)
  expect load_labels(tab) == ["10 kN", "12 kN"] and are_clear(tab, css("{figure} > .label"))
  between = tab.bounding_boxes(css(".load")).sum(middle) / 2.0
  expect middle(tab.bounding_box(label(tab, "10 kN"))) < between
  expect middle(tab.bounding_box(label(tab, "12 kN"))) > between
}

test "equal loads at one place share a label with their count, until one is dragged away" {
  tab = open_tab("/?beam=600.0.600x300.10000.300.10000x")
  expect load_labels(tab) == ["2 × 10 kN"]
  mouse.slide(tab, "Load 2", -1.0)
  expect load_labels(tab) == ["10 kN", "10 kN"]
}

// The size of each load that the labels tell of, with a shared label's as often as it counts.
fn forces_told(tab: BrowserTab) -> List<Text> {
  tab.texts(css("{figure} > .label")).filter(text => text.ends_with("kN")).flat_map(text => {
    (first, rest) = text.cut_text(" × ")
    List.filled(first.to_int() else 1, Text(rest else first))
  })
}

fn forces_on(beam: Beam) -> List<Text> { beam.loads.map(load => "{load.force.abs() / 1000} kN") }

test "every load and couple of a crowded beam is told by a label that can be read" {
  set_time_limit(2m)
  tab = open_tab("/")
  tab.resize(each(1366, 390), 800)
  for beam in some_crowds(20) {
    tab.visit("/?beam={link.encode(beam)}")
    expect forces_told(tab).sorted() == forces_on(beam).sorted()
    labels = css("{figure} > .label.strong")
    expect tab.texts(labels).count(text => text.ends_with("kN·m")) == beam.couples.size
    expect tab.count(labels) == 0 or are_clear(tab, labels)
  }
}

test "only loads that are equal and at one place are counted together" {
  tab = open_tab("/?beam=600.0.600x300.10000.300.-10000.300.12000.300.10000.310.10000.300.10000x")
  expect load_labels(tab) == ["3 × 10 kN", "10 kN", "12 kN", "10 kN"]
}

test "a label that's hemmed in by its neighbors has a line to its knob" {
  tab = open_tab("/?beam=1000.0.1000x480.25000.500.5000.520.26000x")
  tab.resize(390, 800)
  expect load_labels(tab) == ["25 kN", "5 kN", "26 kN"] and are_clear(tab, label(tab, "5 kN"))
  line = tab.bounding_box(css(".leader"))
  knob = tab.bounding_box(css("[aria-label='Load 2'] .reach"))
  expect line.x < knob.x + knob.width and knob.x < line.x + line.width
  expect line.y < knob.y + knob.height and knob.y < line.y + line.height
}

const hard_to_read = "/?beam=1000.100.800x500.-100000.200.40000x200.0.700.200"

test "the longest upward arrow's label is clear of the ruler" {
  tab = open_tab(hard_to_read)
  tab.resize(each(1366, 390), 800)
  expect are_clear(tab, label(tab, "100 kN"), of: ".ruler")
}

test "a corner's label is clear of the arrow that stands on it" {
  tab = open_tab(hard_to_read)
  tab.resize(each(1366, 390), 800)
  expect are_clear(tab, label(tab, "0 kN/m"), of: "[aria-label='Load 2']")
}

test "a load and a corner at one place both have a clear label, whatever their sizes" {
  set_time_limit(2m)
  cm = each(0, 500, 1000)
  corners = if cm == 1000 { "0.0.1000.0" } else { "{cm}.0.1000.0" }
  tab = open_tab("/?beam=1000.100.800x{cm}.0x{corners}")
  tab.resize(each(1366, 390), 800)
  for force in ["100", "40", "12.345", "0", "-29.5", "-100"] {
    enter(tab, "Load 1 force", force)
    for intensity in ["0.1", "4", "8.5", "12.5", "50"] {
      enter(tab, "Corner {if cm == 1000 { 2 } else { 1 }} intensity", intensity)
      expect are_clear(
        tab,
        label(tab, "{force.replace("-", "")} kN"),
        of: ".ruler, .load, .load ~ .knob",
      )
      expect are_clear(
        tab,
        label(tab, "{intensity} kN/m"),
        of: ".ruler, .load, .knob, .label.strong",
      )
    }
  }
}

test "a load and a couple at one place both have a clear label" {
  set_time_limit(2m)
  tab = open_tab("/")
  tab.resize(each(1366, 390), 800)
  for cm in [0, 500, 1000] {
    for (force, torque) in [(15, 15), (25, 5), (5, 25), (-15, -15), (-100, -500)] {
      tab.visit("/?beam=1000.200.800x{cm}.{force * 1000}xx{cm}.{torque * 1000}")
      expect are_clear(tab, label(tab, "{torque.abs()} kN·m"), of: ".ruler, .load, .knob, .arc")
      expect are_clear(tab, label(tab, "{force.abs()} kN"), of: ".couple .knob")
      labels = tab.bounding_boxes(css(".beam-figure .label"))
      expect labels.size == 2 and not labels[0].overlaps(labels[1])
    }
  }
}

// What can be read of A and of B, without the letter that says whose it is.
fn words(tab: BrowserTab) -> List<List<Text>> {
  expect are_clear(tab, css(".reaction text"))
  [1, 2].map(
    n => tab.texts(css(".reaction:nth-child({n} of .reaction) text"))
      .filter(text => not text.ends_with(":"))
  )
}

test "an upward load at a support hides neither its force nor its flag" {
  tab = open_tab("/?beam=600.100.500x100.-50000.300.20000x")
  tab.resize(each(1366, 390), 800)
  expect words(tab) == [["pulls down", "40 kN"], ["10 kN"]] and are_clear(tab, label(tab, "50 kN"))
  tab.visit("/?beam=630.0.630x30.-21000x")
  expect words(tab) == [["pulls down", "20 kN"], ["pulls down", "1 kN", "light"]]
  expect are_clear(tab, label(tab, "21 kN")) and tab.texts(css(".trestle.pulls text")) == ["A", "B"]
}

test "on a phone, neither an upward load nor a couple hides a light support's words" {
  (address, text) = each(
    ("/?beam=600.100.500x100.-25000x100.125.500.125", "25 kN"),
    ("/?beam=600.0.200x100.25000xx0.-25000", "25 kN·m"),
  )

  tab = open_tab(address)
  tab.resize(390, 800)
  expect words(tab) == [["0 kN", "light"], ["25 kN"]] and are_clear(tab, label(tab, text))
  expect tab.count(css(".reaction.is-light:not(.pulls) text", text: "light")) == 1
}

// Each of these has long upward arrows, which leave no gap as wide as a support's words on a phone.
fn fence(supports: Str) -> Text {
  loads = [0, 120, 240, 360, 480, 600].map(cm => "{cm}.-100000").join(".")
  "600.{supports}x{loads}xx60.-500000.180.-500000.420.-500000.540.-500000"
}

// The results give each force with its direction, and name any light support.
fn words_due(tab: BrowserTab) -> List<Text> {
  var due = List.filled(tab.count(css("#reactions .is-light dt")), Text("light"))
  for result in reactions(tab) {
    [amount, unit, ..] = result.words().list() else panic("a result has a unit")
    due.push("{amount} {unit}")
    if result.ends_with("down") { due.push("pulls down") }
  }

  due
}

test "every support's force and flags can be read, however crowded the beam is" {
  set_time_limit(2m)
  tab = open_tab("/")
  tab.resize(each(1366, 390, 320), 800)
  all = css(".reaction text, .wall-force text, .wall-moment text")
  fences = ["0.600", "0.10", "0.400", "L", "R"].map(fence)
  for address in fences + some_crowds(15).map(link.encode) {
    tab.visit("/?beam={address}")
    shown = tab.texts(all).filter(text => not text.ends_with(":"))
    expect shown.flat_map(text => text.split_text(", ").list().map(word => Text(word))).sorted()
      == words_due(tab).sorted()
    expect are_clear(tab, all)
  }
}

test "words that have left their place, or whose supports are close, say whose they are" {
  tab = open_tab("/?beam=600.100.500x100.-50000.300.20000x")
  tab.resize(390, 800)
  expect tab.texts(css(".reaction text")) == ["pulls down", "A:", "40 kN", "10 kN"]
  flag = tab.bounding_box(css(".reaction text", text: "pulls down"))
  expect (middle(flag) - middle(tab.bounding_box(css(".trestle.pulls")))).abs() < 50.0
  tab.visit("/?beam=600.290.300x100.10000x")
  expect tab.texts(css(".reaction text")) == ["A:", "200 kN", "pulls down", "B:", "190 kN"]
}

const light_words = css(".reaction.is-light text")

test "a light support's word is under its force, and both are whole on any screen" {
  tab = open_tab("/?beam=600.0.600xx0.80.600.80x300.138000")
  tab.resize(each(1366, 390), 800)
  expect tab.texts(light_words) == ["1 kN", "light"] and are_clear(tab, light_words)
  lines = tab.bounding_boxes(light_words)
  expect lines[0].y + lines[0].height <= lines[1].y
}

test "a light support's words are clear of an upward load that makes it light" {
  set_time_limit(2m)
  tab = open_tab("/")
  tab.resize(each(1366, 390), 800)
  for cm in [0, 15, 590, 600] {
    for (newtons, intensity) in [(12_345, 41), (18_000, 60), (23_500, 80), (29_500, 95)] {
      tab.visit("/?beam=600.0.600x{cm}.{-newtons}x0.{intensity}.600.{intensity}")
      expect tab.count(light_words) >= 2 and are_clear(tab, light_words)
    }
  }
}

test "a couple's label is clear of all three lines under a light support that pulls down" {
  tab = open_tab("/?beam=600.0.600xx0.270.600.270x0.-500000")
  tab.resize(each(1366, 390), 800)
  expect tab.texts(light_words) == ["pulls down", "A:", "2.33 kN", "light"]
  expect are_clear(tab, light_words)
}

test "a wall and its labels are whole and clear of the heaviest loads, at either end" {
  set_time_limit(2m)
  tab = open_tab("/")
  tab.resize(each(1366, 390), 800)
  heaviest = ["L", "R"].flat_map(wall => [0, 2000].map(cm => heaviest_cantilever(wall, cm)))
  from_below = ["L", "R"].map(wall => "/?beam=2000.{wall}x150.-1000.1850.-1000xx0.-9000.2000.-9000")
  for address in heaviest + from_below {
    tab.visit(address)
    labels = css(".wall-force text, .wall-moment text")
    expect tab.count(labels) == 2 and are_clear(tab, labels)
    whole = tab.bounding_box(css(figure))
    drawn = tab.bounding_boxes(css(".wall, .wall-force polygon, .wall-moment .arc"))
    expect drawn.all(box => is_within(box, whole))
  }
}

test "a clockwise couple at a support leaves its own label and the reaction's readable" {
  set_time_limit(2m)
  tab = open_tab("/")
  tab.resize(each(1366, 390), 800)
  for cm in [0, 600] {
    for torque in [2, 12, 20, 25, 29] {
      tab.visit("/?beam=600.0.600xxx{cm}.{-torque * 1000}")
      expect are_clear(
        tab,
        label(tab, "{torque} kN·m"),
        of: ".trestle .body, .reaction > *, .knob, .ruler",
      )
      expect are_clear(tab, css(".reaction text"), of: ".knob")
    }
  }
}
