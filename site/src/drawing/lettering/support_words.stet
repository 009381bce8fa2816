// What's written of the supports, and where. It's never left out or crossed by anything.
import ../../statics/analysis { Analysis }
import ../../statics/beam { Support }
import ../../words/numbers
import ../frame { Point }
import ../scene { Scene, inward, lowest_text, reaction_bottom, reaction_top }
import ./area { Area }
import ./stepping { clear_places }
import ./text_sizes { line_height }
import ./words { Words, flag, usual_size }

// Each support's words have at least this much room on each side of their middle.
const least_reach = 40.0

// Words that step aside may go a little above a reaction's arrow, but no higher.
const highest_text = reaction_top - 10.5

pub type Subject = force(Support) | wall_moment

// Words in their usual place, and what matters if they have to leave it.
data Draft {
  subject: Subject,
  words: Words,
  // They stay as near here as they can. Each pixel up or down counts `rise_cost` times.
  home: Point,
  rise_cost: F64 = 1.0,
  // They take this name, and keep away from the other support, if there's one to mistake them for.
  name: Text? = none,
  other_x: F64? = none,
}

fn Draft.named(self) -> Words { Words { ..@words, name: @name } }

// They keep off what's `drawn`, and if they can, off the places that are `wanted` for labels.
pub fn placed(
  scene: Scene,
  analysis: Analysis,
  drawn: [Area],
  wanted: [Area],
) -> Map<Subject, Words> {
  width = scene.frame.width
  (first, second) = if analysis.beam.has_wall() {
    at_the_wall(scene, analysis)
  } else {
    under_both(scene, analysis)
  }

  (one, other) =
    both_made_clear(first, second, drawn, wanted, width) else above_the_ruler(first, second, width)
  Map.of([(first.subject, one), (second.subject, other)], pair => pair)
}

fn force_at(analysis: Analysis, support: Support) -> Text {
  "{numbers.force_from_newtons(analysis.reactions.at(support).abs())} kN"
}

fn at_the_wall(scene: Scene, analysis: Analysis) -> (Draft, Draft) {
  force = force_at(analysis, :wall)
  flagged = if analysis.reactions.pulls_down(:wall) { "{force}, {flag}" } else { force }
  moment = "{numbers.moment_from_newton_cm(analysis.reactions.moment().abs())} kN·m"
  (x, side) = (scene.support_x(analysis.beam, :wall), inward(analysis.beam))
  (
    beside(:force(:wall), flagged, Point { x, y: reaction_bottom - 14.0 }, side),
    beside(:wall_moment, moment, Point { x, y: reaction_top - 3.0 }, side),
  )
}

// A wall's words are each one line, and would rather slide along it than leave it.
fn beside(subject: Subject, text: Str, home: Point, side: F64) -> Draft {
  var words = Words { lines: [[text]], center: home, size: 13.0 }
  words.center.x += side * (words.width() / 2.0 + 4.0)
  Draft { subject, words, home, rise_cost: 3.0 }
}

fn under_both(scene: Scene, analysis: Analysis) -> (Draft, Draft) {
  (a, b) = (under(scene, analysis, :a, :b), under(scene, analysis, :b, :a))
  (left, right) = side_by_side(a.words, b.words, scene.frame.width)
  (Draft { ..a, words: left }, Draft { ..b, words: right })
}

fn under(scene: Scene, analysis: Analysis, support: Support, other: Support) -> Draft {
  var lines: List<List<Text>> = [[force_at(analysis, support)]]
  if analysis.reactions.pulls_down(support) { lines.push([flag]) }
  if analysis.reactions.is_light(support) { lines.push(["light"]) }
  (x, other_x) = (scene.support_x(analysis.beam, support), scene.support_x(analysis.beam, other))
  y = reaction_bottom + 4.5 + F64(lines.size) * line_height / 2.0
  is_close = (other_x - x).abs() < 2.0 * least_reach
  Draft {
    subject: :force(support),
    words: Words {
      lines,
      center: Point { x, y },
      name: if is_close { support.label } else { none },
    },
    home: Point { x, y: (reaction_top + reaction_bottom) / 2.0 },
    name: support.label,
    other_x,
  }
}

fn reach_of(words: Words) -> F64 {
  max(words.width() / 2.0, least_reach * words.size / usual_size)
}

// Each moves no further than it takes to keep off the other and inside the figure.
fn side_by_side(take left: Words, take right: Words, width: F64) -> (Words, Words) {
  (left_reach, right_reach) = (reach_of(left), reach_of(right))
  middle = (left.center.x + right.center.x) / 2.0
  between = min(max(middle, 2.0 * left_reach), width - 2.0 * right_reach)
  left.center.x = min(max(left.center.x, left_reach), between - left_reach)
  right.center.x = max(min(right.center.x, width - right_reach), between + right_reach)
  (left, right)
}

fn both_made_clear(
  first: Draft,
  second: Draft,
  drawn: [Area],
  wanted: [Area],
  width: F64,
) -> (Words, Words)? {
  one = try first.made_clear(drawn + [second.words.area()], wanted, width)
  (one, try second.made_clear(drawn + [one.area()], wanted, width))
}

// The words stay if they can, and otherwise take the best clear place under the beam.
fn Draft.made_clear(self, taken: [Area], wanted: [Area], width: F64) -> Words? {
  if @words.area().is_clear_of(taken + wanted) { return @words }
  named = @named()
  places = [taken + wanted, taken.list()].flat_map(
    areas => clear_places(named.area(), areas, highest_text, lowest_text, width)
  )

  best = try places.min_by(place => @awkwardness_of(place, wanted))
  Words { ..named, center: best.center }
}

// This is in pixels from home. It's worth going further to leave a load's label in its place, and
// much further to keep away from the other support.
fn Draft.awkwardness_of(self, place: Area, wanted: [Area]) -> F64 {
  off = @home - place.center
  is_by_the_other = @other_x is some(x) and (x - place.center.x).abs() < off.x.abs()
  off.x.hypot(@rise_cost * off.y)
    + (if place.is_clear_of(wanted) { 0.0 } else { 50.0 })
    + (if is_by_the_other { 100.0 } else { 0.0 })
}

// No arrow reaches the last line, so both go there, and shrink if the figure is too narrow.
fn above_the_ruler(first: Draft, second: Draft, width: F64) -> (Words, Words) {
  var both = [first.named(), second.named()].map(words => Words {
    ..words,
    lines: [words.lines.flatten()],
    center: Point { ..words.center, y: lowest_text - line_height / 2.0 },
  })

  share = min(1.0, (width - 1.0) / both.sum(words => 2.0 * reach_of(words)))
  for edit words in both { words.size *= share }
  side_by_side(both[0], both[1], width)
}
