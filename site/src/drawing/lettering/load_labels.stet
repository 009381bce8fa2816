// The numbers that are written beside the point loads and the couples.
import ../../statics/beam { Beam }
import ../../words/numbers
import ../frame { Point }
import ../scene { Scene, beam_bottom, beam_middle, beam_top, lowest_text }
import ../shapes { knob_edge, knob_radius }
import ./area { Area }
import ./label { Label, above_knob }
import ./stepping { clear_places }

// A label that's further than this from its knob gets a line to it.
const longest_gap = knob_edge + 14.0

// A line passes a knob if it crosses a square of this reach, which about fits inside the knob.
const knob_core = (knob_radius / F64(2).sqrt()).ceil()

// The label of a point load or a couple, in its usual place just beyond the knob.
data Tag { label: Label, knob: Point }

// Those whose usual places are clear and plain stay there, and then the rest step aside. They all
// keep off what's `drawn`, and off the supports' `words`.
pub fn placed(scene: Scene, beam: Beam, drawn: [Area], words: [Area]) -> List<Label> {
  wanted = tags(scene, beam)
  var taken = drawn + words, found = List<Label?>()
  for tag in wanted {
    stays = tag.label.area().is_clear_of(taken) and tag.is_plain_at(tag.label.area(), wanted)
    found.push(if stays { tag.label } else { none })
    if stays { taken.push(tag.label.area()) }
  }

  for i, tag in wanted {
    if found[i] is not none { continue }
    label = tag.stepped_aside(wanted, taken, words, scene.frame.width) else continue
    taken.push(label.area())
    found[i] = label
  }

  found.filter_map(label => label)
}

// Equal loads at one place look like one, so they share a label that gives their count.
fn tags(scene: Scene, beam: Beam) -> List<Tag> {
  var found = List<Tag>()
  for i, load in beam.loads {
    if beam.loads[..i].has(load) { continue }
    count = beam.loads.count(other => other == load)
    force = "{numbers.force_from_whole_newtons(load.force.abs())} kN"
    text = if count > 1 { "{count} × {force}" } else { force }
    found.push(Tag.of(text, scene.arrow_tail(load), scene.frame.width))
  }

  for couple in beam.couples {
    text = "{numbers.moment_from_newton_meters(couple.torque.abs())} kN·m"
    found.push(Tag.of(text, scene.couple_knob(couple), scene.frame.width))
  }

  found
}

fn Tag.of(text: Str, knob: Point, width: F64) -> Tag {
  center = knob + if knob.y < beam_middle { above_knob } else { -above_knob }
  Tag { label: Label { text, center, is_strong: true }.within(width), knob }
}

// The best clear place, and if possible one that needs no line. No line may cross a support's
// words.
fn Tag.stepped_aside(self, all: [Tag], taken: [Area], words: [Area], width: F64) -> Label? {
  places = [(2.0, beam_top - 2.0), (beam_bottom + 2.0, lowest_text)]
    .flat_map(((top, bottom)) => clear_places(@label.area(), taken, top, bottom, width))
    .filter(place => not words.any(area => @line_crosses(area, place)))
  best = try places.min_by(place => (not @is_plain_at(place, all), @awkwardness_of(place, all)))
  Label {
    ..@label,
    center: best.center,
    points_to: if @is_plain_at(best, all) { none } else { @knob },
  }
}

fn Tag.line_crosses(self, area: Area, place: Area) -> Bool {
  area.is_crossed_by(@knob, place.nearest_to(@knob))
}

// This is in pixels. A label could be taken for another's if its line passes that one's knob, or if
// it's on the far side of the beam.
fn Tag.awkwardness_of(self, place: Area, all: [Tag]) -> F64 {
  reach = Point { x: knob_core, y: knob_core }
  passed = all.count(other => @line_crosses(Area { center: other.knob, reach }, place))
  is_across = (place.center.y < beam_middle) != (@knob.y < beam_middle)
  place.center.distance_to(@knob) + 20.0 * F64(passed) + if is_across { 60.0 } else { 0.0 }
}

// A label is plainly this arrow's if it's by the knob, and no other knob or arrow is nearer.
fn Tag.is_plain_at(self, place: Area, all: [Tag]) -> Bool {
  at = place.center
  place.nearest_to(@knob).distance_to(@knob) <= longest_gap
    and all.all(
      other => at.distance_to(@knob) <= at.distance_to(other.knob)
        and at.distance_to_upright(@knob, beam_middle)
          <= at.distance_to_upright(other.knob, beam_middle)
    )
}
