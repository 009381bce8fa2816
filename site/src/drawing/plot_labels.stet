// Chooses the numbers to write on a diagram. The ones that matter most come first, since they win
// where there's no room for all.
import ../statics/analysis { Analysis }
import ../statics/cubic { Microns }
import ../statics/fraction { Fraction }
import ../statics/peak { Side }
import ../statics/stretch { Stretch }
import ../words/numbers
import ./frame { Point }
import ./labels { Label }
import ./plot { Plot }

pub fn for_shear(plot: Plot, analysis: Analysis) -> List<Label> {
  zeros = analysis.crests.map(crest => crossing(plot, crest.at, crest.at, is_rising: false))
  zeros + end_values(plot, analysis.stretches)
}

pub fn for_moment(plot: Plot, analysis: Analysis) -> List<Label> {
  peaks = analysis.peaks.map(peak => Label {
    text: "greatest {numbers.moment(peak.moment)}",
    center: beside(plot, (peak.from + peak.to) / 2, peak.moment, 16.0)
      + Point { x: toward(peak.side(analysis.stretches)), y: 0.0 },
    is_strong: true,
  })

  turns = analysis.turns.map(
    turn => crossing(plot, turn.start(), turn.end(), is_rising: turn.becomes == :sagging)
  )
  crests = analysis.crests.filter_map(crest => value_label(plot, crest.at, crest.moment))
  peaks + turns + crests + end_values(plot, analysis.stretches)
}

// How far a peak's label leans toward its own side of a jump.
table toward(side: Side?) -> F64 {
  none         => 0.0
  some(:left)  => -30.0
  some(:right) => 30.0
}

// A level stretch has one number. Where the curve jumps, each side's value is moved toward its own
// stretch.
fn end_values(plot: Plot, stretches: [Stretch]) -> List<Label> {
  starts = stretches.map(stretch => plot.quantity.at(stretch, stretch.start()))
  ends = stretches.map(stretch => plot.quantity.at(stretch, stretch.end()))
  var labels = List<Label?>()
  for i, stretch in stretches {
    if plot.is_level(stretch) {
      labels.insert(0, value_label(plot, (stretch.start() + stretch.end()) / 2, starts[i]))
      continue
    }

    if i == 0 or not ends[i - 1].equals(starts[i]) {
      labels.push(value_label(plot, stretch.start(), starts[i], shift: 19.0))
    }

    is_joined = starts.get(i + 1) is some(next) and next.equals(ends[i])
    if is_joined and plot.is_level(stretches[i + 1]) { continue }
    shift = if is_joined { off_the_slope(plot, stretch, stretches[i + 1]) } else { -21.0 }
    labels.push(value_label(plot, stretch.end(), ends[i], shift))
  }

  labels.filter_map(label => label)
}

// How far to move the number at a join sideways, so that a steep curve doesn't run through it.
fn off_the_slope(plot: Plot, before: Stretch, after: Stretch) -> F64 {
  x = before.end()
  heading = plot.heading(before, x) + plot.heading(after, x)
  steepness = heading.y / heading.x
  if steepness.abs() < 0.2 { return 0.0 }
  is_above = plot.point(x, plot.quantity.at(before, x)).y < plot.zero_y()
  (steepness * if is_above { 40.0 } else { -40.0 }).clamp(-18.0, 18.0)
}

fn value_label(plot: Plot, x: Microns, value: Fraction, shift: F64 = 0.0) -> Label? {
  if value.numerator == 0 { return none }
  Label {
    text: plot.quantity.write(value),
    center: beside(plot, x, value, 12.0) + Point { x: shift, y: 0.0 },
  }
}

// A point just off the curve, on the side that's away from the axis.
fn beside(plot: Plot, x: Microns, value: Fraction, gap: F64) -> Point {
  point = plot.point(x, value)
  Point { ..point, y: point.y + if point.y < plot.zero_y() { -gap } else { gap } }
}

// Names a place where the curve crosses the axis, in the corner that the curve leaves empty.
fn crossing(plot: Plot, from: Microns, to: Microns, is_rising: Bool = false) -> Label {
  dx = if is_rising != plot.is_flipped { -26.0 } else { 26.0 }
  Label {
    text: numbers.places(from, to),
    center: plot.on_axis((from + to) / 2) + Point { x: dx, y: -13.0 },
  }
}
