// Which part a press takes, where parts are close together.
import test_tabs { css, open_tab, wait }
import ./drawing/crowds { some_crowds }
import ./editing/link
import ./editing/parts { Part }
import ./statics/beam { Beam }
import ./testing/gestures { Place, finger, grip_of, mouse, pixels_per_meter }
import ./testing/readers { figure, reactions, says }

with test_tabs

const load_at_a_corner = "/?beam=600.0.600x300.10000x300.60.600.60"

test "a load's knob and a corner's just below it each take their own part" {
  tab = open_tab(load_at_a_corner)
  tab.resize(1366, 800)
  pointer = each(mouse, finger)
  pointer.slide(tab, "Load 1", -1.0)
  expect says(tab, "Load 1") == "10 kN down at 2 m"
  expect says(tab, "Corner 1") == "6 kN/m at 3 m" and says(tab, "Corner 2") == "6 kN/m at 6 m"
  expect reactions(tab) == ["11.17 kN up", "16.83 kN up"]
  tab.click("Undo")
  pointer.slide(tab, "Corner 1", -1.0)
  expect says(tab, "Load 1") == "10 kN down at 3 m" and reactions(tab) == ["13 kN up", "21 kN up"]
}

test "a finger on A's letter takes A, though B is close by" {
  tab = open_tab("/?beam=1000.0.70x1000.1000x")
  tab.resize(390, 800)
  finger.slide(tab, "Support A", 0.5)
  expect says(tab, "Support A") == "0.5 m" and says(tab, "Support B") == "0.7 m"
  expect reactions(tab) == ["46.5 kN down", "47.5 kN up"]
}

// The parts that have a letter or a knob, in the order that they're drawn.
fn parts_of(beam: Beam) -> List<Part> {
  beam.supports().filter(support => support != :wall).map(support => Part.support(support))
    + List.filled_by(beam.couples.size, i => Part.couple(i))
    + List.filled_by(beam.loads.size, i => Part.load(i))
    + List.filled_by(beam.corners.size, i => Part.corner(i))
}

// Whether a part whose middle is at `center` is drawn over a place. `scale` is in pixels per meter.
fn hides(part: Part, center: Place, place: Place, scale: F64) -> Bool {
  pixels = ((place.0 - center.0) * scale).hypot(place.1 - center.1)
  pixels < if part is :support(_) { 13.5 } else { 8.5 }
}

test "a press on any knob or letter that's in view takes that part" {
  set_time_limit(2m)
  pointer = each(mouse, finger)
  tab = open_tab("/")
  tab.resize(if pointer == :finger { 390 } else { 1366 }, 800)
  for beam in some_crowds(8) {
    tab.visit("/?beam={link.encode(beam)}")
    grips = parts_of(beam).map(part => (part, grip_of(tab, part.title())))
    scale = pixels_per_meter(tab)
    for i, (part, middle) in grips {
      if grips[i + 1..].any(((other, center)) => hides(other, center, middle, scale)) { continue }
      pointer.press(tab, middle)
      expect tab.attribute(css(".held"), "aria-label") == part.title()
      pointer.release(tab)
    }
  }
}

test "a press takes the knob that it landed on, though the entry that it ends moves that knob" {
  tab = open_tab("/?beam=600.0.600x300.25000x")
  tab.type("Load 1 force", "2")
  each(mouse, finger).slide(tab, "Load 1", -1.0)
  expect says(tab, "Load 1") == "2 kN down at 2 m"
}

test "the part that lights up under the mouse is the one that a press would take" {
  tab = open_tab(load_at_a_corner)
  for name in ["Load 1", "Corner 1", "Support B"] {
    mouse.move_to(tab, grip_of(tab, name))
    expect tab.attribute(css(".hovered"), "aria-label") == name
  }

  tab.hover("Examples")
  expect tab.count(css(".hovered")) == 0
}

test "a press takes what has come under a resting mouse, and not what has left" {
  tab = open_tab("/?beam=600.0.600x300.10000.200.10000x")
  mouse.move_to(tab, grip_of(tab, "Load 1"))
  for name in ["Load 1", "Load 2"] { tab.press_in(name, "shift+right") }
  wait(100ms)
  tab.pointer_down()
  expect tab.attribute(css(".held"), "aria-label") == "Load 2"
}

test "a press takes what has scrolled under a resting mouse" {
  tab = open_tab("/?beam=600.0.600x0.25000x")
  (knob, letter) = (grip_of(tab, "Load 1"), grip_of(tab, "Support A"))
  mouse.move_to(tab, knob)
  tab.scroll_by(css(figure), 0.0, letter.1 - knob.1)
  wait(300ms)
  tab.pointer_down()
  expect tab.attribute(css(".held"), "aria-label") == "Support A"
}

test "the mouse still takes a part after a finger has come and gone" {
  tab = open_tab(load_at_a_corner)
  mouse.move_to(tab, grip_of(tab, "Load 1"))
  finger.press(tab, grip_of(tab, "Support A"))
  tab.finger_up()
  tab.pointer_down()
  expect tab.attribute(css(".held"), "aria-label") == "Load 1"
}
