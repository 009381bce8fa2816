import test_tabs { BrowserTab, css, open_tab }
import ../testing/beams { heaviest_cantilever }
import ../testing/gestures { enter, mouse }
import ../testing/readers {
  direction_of, figure, greatest, is_within, reactions, says, warnings, way_of,
}

with test_tabs

test "a new corner goes where it leaves the answers alone, by Add or by the plus" {
  tab = open_tab("/?beam=600.0.600xx0.0.600.125")
  for target in ["Add a corner", css(".bud")] {
    tab.click(target)
    expect reactions(tab) == ["12.5 kN up", "25 kN up"]
    expect greatest(tab) == ["28.87 kN·m", "sagging at 3.464 m"]
    expect says(tab, "Corner 2") == "6 kN/m at 2.88 m" and warnings(tab).is_empty()
    tab.click("Undo")
  }
}

test "a new corner goes in the middle if that's exact" {
  tab = open_tab("/?beam=600.0.600xx0.0.600.120")
  tab.click("Add a corner")
  expect says(tab, "Corner 2") == "6 kN/m at 3 m" and warnings(tab).is_empty()
}

const no_exact_place = "/?beam=600.0.600xx0.0.600.7"

test "a new corner that has no exact place warns that the load has changed" {
  tab = open_tab(no_exact_place)
  tab.click("Add a corner")
  expect says(tab, "Corner 2") == "0.3 kN/m at 3 m" and reactions(tab)[0] == "0.63 kN up"
  expect warnings(tab)
    == ["Corner 2 had to be rounded, so the spread load has changed. Undo puts it back."]
  tab.click("Undo")
  expect reactions(tab)[0] == "0.7 kN up"
}

// The exact formulas, without the repeats that come of cutting a stretch in two.
fn formulas(tab: BrowserTab) -> Set<Text> { Set.of(tab.texts(css(".formula"))) }

type Way = button | click | tap

test "each way of adding a corner warns just when a formula changes" {
  set_time_limit(2m)
  tab = open_tab("/")
  for outline in ["0.40.599.40", "50.125.530.5", "0.0.600.7", "0.1.599.3", "100.1.600.0"] {
    for way in Way.all {
      tab.visit("/?beam=600.0.600xx{outline}")
      tab.click("Exact fractions")
      before = formulas(tab)
      match way {
        :button => tab.click("Add a corner")
        :click => tab.click(css(".bud"))
        :tap => tab.tap(css(".bud"))
      }

      expect tab.count("Corner 3") == 1
      expect warnings(tab).size == if formulas(tab) == before { 0 } else { 1 }
    }
  }
}

fn center(tab: BrowserTab, selector: Str) -> List<F64> {
  box = tab.bounding_box(css(selector))
  [box.x + box.width / 2.0, box.y + box.height / 2.0].map(pixels => (pixels * 10.0).round())
}

test "a plus is drawn where its corner will go" {
  tab = open_tab("/")
  for address in ["/?beam=600.0.600xx0.0.599.0", "/?beam=600.0.600xx0.0.600.111", no_exact_place] {
    tab.visit(address)
    plus = center(tab, ".bud")
    tab.click(css(".bud"))
    expect center(tab, "[aria-label='Corner 2']") == plus
  }
}

test "a plus that's pulled or canceled gives no warning, but a shaky click does" {
  tab = open_tab("/?beam=1000.0.1000xx0.0.1000.7")
  plus = (5.0, 130.0)
  mouse.drag(tab, plus, (5.0, 100.0))
  expect says(tab, "Corner 2") == "5 kN/m at 5 m"
  tab.click("Undo")
  mouse.pull(tab, plus, plus)
  tab.press("escape")
  tab.pointer_up()
  expect tab.count("Corner 3") == 0 and warnings(tab).is_empty()
  mouse.drag(tab, plus, (5.04, 133.0))
  expect says(tab, "Corner 2") == "0.3 kN/m at 5 m" and warnings(tab).size == 1
}

fn label_touches(tab: BrowserTab, text: Str, selector: Str) -> Bool {
  label = tab.bounding_box(css(".beam-figure .label", text: text))
  tab.bounding_boxes(css(selector)).any(box => box.overlaps(label))
}

const hard_to_read = "/?beam=1000.100.800x500.-100000.200.40000x200.0.700.200"

test "the longest upward arrow's label is clear of the ruler" {
  tab = open_tab(hard_to_read)
  tab.resize(each(1366, 390), 800)
  expect not label_touches(tab, "100 kN", ".ruler")
}

test "a corner's label is clear of the arrow that stands on it" {
  tab = open_tab(hard_to_read)
  tab.resize(each(1366, 390), 800)
  expect not label_touches(tab, "0 kN/m", "[aria-label='Load 2']")
}

test "a load and a corner at one place both have a clear label, whatever their sizes" {
  set_time_limit(2m)
  cm = each(0, 500, 1000)
  corners = if cm == 1000 { "0.0.1000.0" } else { "{cm}.0.1000.0" }
  tab = open_tab("/?beam=1000.100.800x{cm}.0x{corners}")
  tab.resize(each(1366, 390), 800)
  for force in ["100", "40", "12.345", "0", "-29.5", "-100"] {
    enter(tab, "Load 1 force", force)
    for intensity in ["0.1", "4", "8.5", "12.5", "50"] {
      enter(tab, "Corner {if cm == 1000 { 2 } else { 1 }} intensity", intensity)
      expect not label_touches(tab, "{force.replace("-", "")} kN", ".ruler, .load, .load ~ .knob")
      expect not label_touches(tab, "{intensity} kN/m", ".ruler, .load, .knob, .label.strong")
    }
  }
}

test "a load and a couple at one place both have a clear label" {
  set_time_limit(2m)
  tab = open_tab("/")
  tab.resize(each(1366, 390), 800)
  for cm in [0, 500, 1000] {
    for (force, torque) in [(15, 15), (25, 5), (5, 25), (-15, -15), (-100, -500)] {
      tab.visit("/?beam=1000.200.800x{cm}.{force * 1000}xx{cm}.{torque * 1000}")
      expect not label_touches(tab, "{torque.abs()} kN·m", ".ruler, .load, .knob, .arc")
      expect not label_touches(tab, "{force.abs()} kN", ".couple .knob")
      labels = tab.bounding_boxes(css(".beam-figure .label"))
      expect labels.size == 2 and not labels[0].overlaps(labels[1])
    }
  }
}

fn wall_labels(tab: BrowserTab) -> List<Text> {
  tab.texts(css(".wall-force text, .wall-moment text"))
}

test "a wall is drawn in place of A and B, with arrows the way that it acts" {
  tab = open_tab("/?beam=300.Lx300.10000x0.40.300.40")
  expect tab.count(css(".trestle, .pulls")) == 0 and wall_labels(tab) == ["22 kN", "48 kN·m"]
  expect direction_of(tab, ".wall-force polygon") == "up"
  expect way_of(tab, ".wall-moment") == "counterclockwise"
  expect tab.bounding_box(css(".wall")).x < tab.bounding_box(css(".beam")).x
  tab.click("Wall at right")
  expect wall_labels(tab) == ["22 kN", "18 kN·m"] and way_of(tab, ".wall-moment") == "clockwise"
  beam = tab.bounding_box(css(".beam"))
  expect (tab.bounding_box(css(".wall rect")).x - beam.x - beam.width).abs() < 0.5

  tab.visit("/?beam=300.Lx300.-10000x")
  expect wall_labels(tab) == ["10 kN, pulls down", "30 kN·m"]
  expect direction_of(tab, ".wall-force polygon") == "down"
  expect way_of(tab, ".wall-moment") == "clockwise"
  expect tab.count(css(".wall.pulls, #shape .pulls")) == 2
  tab.visit("/?beam=300.Lxx")
  expect wall_labels(tab) == ["0 kN", "0 kN·m"]
  expect tab.count(css(".wall-force polygon, .wall-moment path")) == 0
}

test "a wall and its labels are whole and clear of the heaviest loads, at either end" {
  set_time_limit(2m)
  tab = open_tab("/")
  tab.resize(each(1366, 390), 800)
  heaviest = ["L", "R"].flat_map(wall => [0, 2000].map(cm => heaviest_cantilever(wall, cm)))
  from_below = ["L", "R"].map(wall => "/?beam=2000.{wall}x150.-1000.1850.-1000xx0.-9000.2000.-9000")
  for address in heaviest + from_below {
    tab.visit(address)
    whole = tab.bounding_box(css(figure))
    labels = tab.bounding_boxes(css(".wall-force text, .wall-moment text"))
    drawn = tab.bounding_boxes(css(".wall, .wall-force polygon, .wall-moment .arc"))
    others = tab.bounding_boxes(css(".load, .knob, .stalk, .arc, .head, .beam-figure > .label"))
    expect labels.size == 2 and not labels[0].overlaps(labels[1])
    expect (labels + drawn).all(box => is_within(box, whole))
    for label in labels { expect not (drawn + others).any(box => box.overlaps(label)) }
  }
}

test "a clockwise couple at a support leaves its own label and the reaction's readable" {
  set_time_limit(2m)
  tab = open_tab("/")
  tab.resize(each(1366, 390), 800)
  for cm in [0, 600] {
    for torque in [2, 12, 20, 25, 29] {
      tab.visit("/?beam=600.0.600xxx{cm}.{-torque * 1000}")
      expect not label_touches(tab, "{torque} kN·m", ".trestle .body, .reaction > *, .knob, .ruler")
      knob = tab.bounding_box(css(".knob"))
      expect not tab.bounding_boxes(css(".reaction text")).any(box => box.overlaps(knob))
    }
  }
}
