// The numbers that are written beside the loads.
import ../statics/beam { Beam, Support }
import ../statics/reactions { Reactions }
import ../words/numbers
import ./frame { Point }
import ./labels { Area, Label, arranged }
import ./obstacles
import ./scene { Scene, beam_bottom, beam_middle, beam_top, lowest_text, reaction_bottom }

const above = Point { x: 0.0, y: -18.0 }

// A label that's further than this from its knob gets a line to it.
const longest_gap = 22.0

// The label of a point load or a couple, in its usual place just beyond the knob.
data Tag { label: Label, knob: Point }

pub fn for_beam(scene: Scene, beam: Beam) -> List<Label> {
  tagged = placed(scene, beam, around_words(scene, beam))
  avoids = obstacles.arrows(scene, beam) + tagged.map(label => label.area())
  intensities = List.filled_by(beam.corners.size, i => Label {
    text: "{numbers.intensity(beam.corners[i].intensity)} kN/m",
    center: scene.corner(beam.corners[i]) + above,
    avoids,
    // There's more room on the side where the outline is lower.
    prefers_right: (beam.corners.get(i + 1)?.intensity else 0)
      < (beam.corners.get(i - 1)?.intensity else 0),
  })

  tagged + intensities
}

// Equal loads at one place look like one, so they share a label that gives their count.
fn tags(scene: Scene, beam: Beam) -> List<Tag> {
  var found = List<Tag>()
  for i, load in beam.loads {
    if beam.loads[..i].has(load) { continue }
    count = beam.loads.count(other => other == load)
    text = "{if count > 1 { "{count} × " } else { "" }}{numbers.force(load.force.abs())} kN"
    found.push(Tag.of(text, scene.arrow_tail(load), scene.frame.width))
  }

  for couple in beam.couples {
    text = "{numbers.torque(couple.torque.abs())} kN·m"
    found.push(Tag.of(text, scene.couple_knob(couple), scene.frame.width))
  }

  found
}

fn Tag.of(text: Str, knob: Point, width: F64) -> Tag {
  center = knob + if knob.y < beam_middle { above } else { -above }
  Tag { label: Label { text, center, is_strong: true }.within(width), knob }
}

// Those whose usual places are clear and plain stay there, and then the rest step aside.
fn placed(scene: Scene, beam: Beam, words: [Area]) -> List<Label> {
  wanted = tags(scene, beam)
  var taken = obstacles.all(scene, beam) + words, found = List<Label?>()
  for tag in wanted {
    stays = tag.label.area().is_clear_of(taken) and tag.is_plain_at(tag.label.area(), wanted)
    found.push(if stays { tag.label } else { none })
    if stays { taken.push(tag.label.area()) }
  }

  for i, tag in wanted {
    if found[i] is not none { continue }
    label = tag.stepped_aside(wanted, taken, scene.frame.width) else continue
    taken.push(label.area())
    found[i] = label
  }

  found.filter_map(label => label)
}

// The nearest clear place on the knob's side of the beam, and if possible one that needs no line.
fn Tag.stepped_aside(self, all: [Tag], taken: [Area], width: F64) -> Label? {
  (top, bottom) = if @knob.y < beam_middle {
    (2.0, beam_top - 2.0)
  } else {
    (beam_bottom + 2.0, lowest_text)
  }

  places = @label.area().clear_places(taken, top, bottom, width)
  best = try places.min_by(place => (not @is_plain_at(place, all), @awkwardness_of(place, all)))
  Label {
    ..@label,
    center: best.center,
    points_to: if @is_plain_at(best, all) { none } else { @knob },
  }
}

fn Tag.way_to(self, place: Area) -> Area { Area.between(@knob, place.nearest_to(@knob)) }

// This is in pixels. A line that passes another knob could be taken for that one's.
fn Tag.awkwardness_of(self, place: Area, all: [Tag]) -> F64 {
  way = @way_to(place)
  passed =
    all.count(other => way.touches(Area { center: other.knob, reach: Point { x: 5.0, y: 5.0 } }))
  place.center.distance_to(@knob) + 20.0 * F64(passed)
}

// A label is plainly this arrow's if it's by the knob, and no other knob or arrow is nearer.
fn Tag.is_plain_at(self, place: Area, all: [Tag]) -> Bool {
  at = place.center
  place.nearest_to(@knob).distance_to(@knob) <= longest_gap
    and all.all(
      other => at.distance_to(@knob) <= at.distance_to(other.knob)
        and at.distance_to_upright(@knob, beam_middle)
          <= at.distance_to_upright(other.knob, beam_middle)
    )
}

// The room that the point loads, the couples and all the labels take up.
pub fn room_taken(scene: Scene, beam: Beam) -> List<Area> {
  obstacles.arrows(scene, beam)
    + arranged(for_beam(scene, beam), scene.frame.width).map(label => label.area())
}

// There's room for two lines, and a light support that pulls down has a third. A wall's words make
// way by themselves.
fn around_words(scene: Scene, beam: Beam) -> List<Area> {
  reactions = Reactions.of(beam)
  beam.supports().filter(support => support != :wall).map(support => {
    reach = if reactions.is_light(support) and reactions.pulls_down(support) { 23.5 } else { 16.0 }
    Area {
      center: Point { x: scene.reaction_label_x(beam, support), y: reaction_bottom + 2.0 + reach },
      reach: Point { x: 34.0, y: reach },
    }
  })
}
