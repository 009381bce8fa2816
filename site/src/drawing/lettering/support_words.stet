// What's written of the supports, and where. It comes before the loads' labels, and is never
// left out or crossed by anything.
import ../../statics/beam { Beam, Support }
import ../../statics/reactions { Reactions }
import ../../words/numbers
import ../frame { Point }
import ../scene { Scene, inward, lowest_text, reaction_bottom, reaction_top }
import ./area { Area }
import ./stepping { clear_places }
import ./text_sizes { line_height, phrase_width }

const flag = "pulls down"

// Each support's words have at least this much room on each side of their middle.
const least_reach = 40.0

// Lines of phrases, in a font of `size` pixels. A name says whose they are, where their place
// doesn't.
pub data Words {
  support: Support,
  lines: List<List<Text>>,
  center: Point,
  size: F64 = 12.0,
  is_named: Bool = false,
}

fn Words.written(self) -> List<List<Text>> {
  if not @is_named or @support == :wall { return @lines }
  name: List<Text> = ["{@support.label}:"]
  [name + @lines[0]] + @lines[1..]
}

fn Words.width_of(self, phrase: Str) -> F64 { phrase_width(phrase, @size) }

fn Words.width(self) -> F64 {
  @written().map(line => line.sum(phrase => @width_of(phrase))).max() else 0.0
}

pub fn Words.area(self) -> Area {
  Area { center: @center, reach: Point { x: @width(), y: F64(@lines.size) * line_height } / 2.0 }
}

// Each phrase and its middle. The flag is first, so that a screen reader begins with it.
fn Words.phrases(self) -> List<(Text, Point)> {
  var found = List<(Text, Point)>()
  for i, line in @written() {
    y = @center.y + (F64(i) - F64(@lines.size - 1) / 2.0) * line_height
    var x = @center.x - line.sum(phrase => @width_of(phrase)) / 2.0
    for phrase in line {
      found.push((phrase, Point { x: x + @width_of(phrase) / 2.0, y }))
      x += @width_of(phrase)
    }
  }

  found.sorted_by(((phrase, _)) => phrase != flag)
}

// These are A's words and B's, or a wall's force and its moment. They keep off what's `taken`,
// and off the places that are `wanted` for labels if they can.
pub fn placed(scene: Scene, beam: Beam, taken: [Area], wanted: [Area]) -> List<Words> {
  (first, second) = if beam.has_wall() { at_the_wall(scene, beam) } else { under_both(scene, beam) }
  if first.made_clear(scene, beam, taken + [second.area()], wanted) is some(one)
      and second.made_clear(scene, beam, taken + [one.area()], wanted) is some(other) {
    return [one, other]
  }

  above_the_ruler(scene, first, second)
}

fn at_the_wall(scene: Scene, beam: Beam) -> (Words, Words) {
  reactions = Reactions.of(beam)
  force = "{numbers.force_from_newtons(reactions.at(:wall).abs())} kN"
  moment = "{numbers.moment_from_newton_cm(reactions.moment().abs())} kN·m"
  flagged = if reactions.pulls_down(:wall) { "{force}, {flag}" } else { force }
  (
    beside_the_wall(scene, beam, flagged, reaction_bottom - 14.0),
    beside_the_wall(scene, beam, moment, reaction_top - 3.0),
  )
}

fn beside_the_wall(scene: Scene, beam: Beam, text: Str, y: F64) -> Words {
  face = scene.frame.x(beam.position_of(:wall))
  var words = Words { support: :wall, lines: [[text]], center: Point { x: face, y }, size: 13.0 }
  words.center.x += inward(beam) * (words.width() / 2.0 + 4.0)
  words
}

fn under_both(scene: Scene, beam: Beam) -> (Words, Words) {
  side_by_side(scene, under(scene, beam, :a), under(scene, beam, :b))
}

fn under(scene: Scene, beam: Beam, support: Support) -> Words {
  reactions = Reactions.of(beam)
  var lines: List<List<Text>> = [["{numbers.force_from_newtons(reactions.at(support).abs())} kN"]]
  if reactions.pulls_down(support) { lines.push([flag]) }
  if reactions.is_light(support) { lines.push(["light"]) }
  y = reaction_bottom + 4.5 + F64(lines.size) * line_height / 2.0
  Words {
    support,
    lines,
    center: Point { x: scene.frame.x(beam.position_of(support)), y },
    is_named: scene.frame.x(beam.b) - scene.frame.x(beam.a) < 2.0 * least_reach,
  }
}

fn Words.reach(self) -> F64 { max(@width() / 2.0, least_reach * @size / 12.0) }

// Each moves no further than it takes to keep off the other and inside the figure.
fn side_by_side(scene: Scene, take left: Words, take right: Words) -> (Words, Words) {
  width = scene.frame.width
  middle = (left.center.x + right.center.x) / 2.0
  between = min(max(middle, 2.0 * left.reach()), width - 2.0 * right.reach())
  left.center.x = min(max(left.center.x, left.reach()), between - left.reach())
  right.center.x = max(min(right.center.x, width - right.reach()), between + right.reach())
  (left, right)
}

// The words stay if they can, and otherwise take the best clear place under the beam.
fn Words.made_clear(self, scene: Scene, beam: Beam, taken: [Area], wanted: [Area]) -> Words? {
  if @area().is_clear_of(taken + wanted) { return self }
  named = Words { ..self, is_named: true }
  places = [taken + wanted, taken.list()].flat_map(
    areas => clear_places(named.area(), areas, reaction_top - 10.5, lowest_text, scene.frame.width)
  )

  best = try places.min_by(place => @awkwardness_of(place, scene, beam, wanted))
  Words { ..named, center: best.center }
}

// This is in pixels from the support's arrow. It's worth going further to leave a load's label in
// its place, and much further to keep away from the other support.
fn Words.awkwardness_of(self, place: Area, scene: Scene, beam: Beam, wanted: [Area]) -> F64 {
  x = scene.frame.x(beam.position_of(@support))
  rise = if @support == :wall {
    3.0 * (@center.y - place.center.y)  // A wall's words would rather keep to their own lines.
  } else {
    (reaction_top + reaction_bottom) / 2.0 - place.center.y
  }

  is_by_the_other = beam.supports().any(
    other => (scene.frame.x(beam.position_of(other)) - place.center.x).abs()
      < (x - place.center.x).abs()
  )

  (x - place.center.x).hypot(rise)
    + (if place.is_clear_of(wanted) { 0.0 } else { 50.0 })
    + (if is_by_the_other { 100.0 } else { 0.0 })
}

// No arrow reaches the last line, so both go there, and shrink if the figure is too narrow.
fn above_the_ruler(scene: Scene, first: Words, second: Words) -> List<Words> {
  var both = [first, second].map(words => Words {
    ..words,
    lines: [words.lines.flatten()],
    center: Point { ..words.center, y: lowest_text - line_height / 2.0 },
    is_named: true,
  })

  share = min(1.0, (scene.frame.width - 1.0) / both.sum(words => 2.0 * words.reach()))
  for edit words in both { words.size *= share }
  (left, right) = side_by_side(scene, both[0], both[1])
  [left, right]
}

pub view Written(words: Words) {
  for i, (phrase, middle) in words.phrases() key i {
    <text
      class.label={words.support == :wall}
      class.strong={words.support == :wall}
      x={middle.x}
      y={middle.y}
      style.font-size="{words.size}px"
    >
      {phrase}
    </text>
  }
}
