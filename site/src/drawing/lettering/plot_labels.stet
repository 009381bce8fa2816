// Chooses the numbers to write on a diagram. The ones that matter most come first, since they win
// where there's no room for all.
import ../../statics/analysis { Analysis }
import ../../statics/cubic { Microns }
import ../../statics/fraction { Fraction }
import ../../statics/peak { Side }
import ../../statics/stretch { Stretch }
import ../../words/numbers
import ../frame { Point }
import ../plot { Plot }
import ./label { Label }
import ./thinning { thinned }

// A value on the curve. Its number is written `shift` pixels to the right of it.
data Mark { at: Microns, value: Fraction, shift: F64 = 0.0 }

// The shear never rises along a stretch, so its highest and lowest values are among those at the
// ends. They're on opposite sides of the axis, where neither can cover the other.
pub fn for_shear(plot: Plot, analysis: Analysis) -> List<Label> {
  zeros = analysis.crests.map(crest => crossing(plot, crest.at, crest.at, is_rising: false))
  marks = end_values(plot, analysis.stretches)
  highest = marks.filter(mark => mark.value.numerator > 0).max_by(mark => mark.value.to_float())
  lowest = marks.filter(mark => mark.value.numerator < 0).min_by(mark => mark.value.to_float())
  values = marks.filter_map(mark => {
    if mark != highest and mark != lowest {
      value_label(plot, mark)
    } else {
      value_label(plot, Mark { ..mark, shift: 0.0 })
        .map(label => Label { ..label, is_essential: true })
    }
  })

  that_fit(plot, zeros + values)
}

pub fn for_moment(plot: Plot, analysis: Analysis) -> List<Label> {
  peaks = analysis.peaks.map(peak => Label {
    text: "greatest {numbers.moment_from_trillionths(peak.moment)}",
    center: beside(plot, (peak.from + peak.to) / 2, peak.moment, 16.0)
      + Point { x: toward(peak.side(analysis.stretches)), y: 0.0 },
    is_strong: true,
  })

  turns = analysis.turns.map(
    turn => crossing(plot, turn.start(), turn.end(), is_rising: turn.becomes == :sagging)
  )
  crests = analysis.crests.map(crest => Mark { at: crest.at, value: crest.moment })
  marks = crests + end_values(plot, analysis.stretches)
  that_fit(plot, peaks + turns + marks.filter_map(mark => value_label(plot, mark)))
}

fn that_fit(plot: Plot, wanted: [Label]) -> List<Label> {
  thinned(wanted, [], plot.frame.width).filter_map(label => label)
}

// How far a peak's label leans toward its own side of a jump.
table toward(side: Side?) -> F64 {
  none         => 0.0
  some(:left)  => -30.0
  some(:right) => 30.0
}

// A level stretch has one number. Where the curve jumps, each side's value is moved toward its own
// stretch.
fn end_values(plot: Plot, stretches: [Stretch]) -> List<Mark> {
  starts = stretches.map(stretch => plot.quantity.at(stretch, stretch.start()))
  ends = stretches.map(stretch => plot.quantity.at(stretch, stretch.end()))
  var marks = List<Mark>()
  for i, stretch in stretches {
    if plot.is_level(stretch) {
      marks.insert(0, Mark { at: (stretch.start() + stretch.end()) / 2, value: starts[i] })
      continue
    }

    if i == 0 or not ends[i - 1].equals(starts[i]) {
      marks.push(Mark { at: stretch.start(), value: starts[i], shift: 19.0 })
    }

    is_joined = starts.get(i + 1) is some(next) and next.equals(ends[i])
    if is_joined and plot.is_level(stretches[i + 1]) { continue }
    shift = if is_joined { off_the_slope(plot, stretch, stretches[i + 1]) } else { -21.0 }
    marks.push(Mark { at: stretch.end(), value: ends[i], shift })
  }

  marks
}

// How far to move the number at a join sideways, so that a steep curve doesn't run through it.
fn off_the_slope(plot: Plot, before: Stretch, after: Stretch) -> F64 {
  x = before.end()
  heading = plot.heading(before, x) + plot.heading(after, x)
  steepness = heading.y / heading.x
  if steepness.abs() < 0.2 { return 0.0 }
  is_above = plot.point(x, plot.quantity.at(before, x)).y < plot.zero_y()
  (steepness * if is_above { 40.0 } else { -40.0 }).clamp(-18.0, 18.0)
}

fn value_label(plot: Plot, mark: Mark) -> Label? {
  if mark.value.numerator == 0 { return none }
  Label {
    text: plot.quantity.write(mark.value),
    center: beside(plot, mark.at, mark.value, 12.0) + Point { x: mark.shift, y: 0.0 },
  }
}

// A point just off the curve, on the side that's away from the axis.
fn beside(plot: Plot, x: Microns, value: Fraction, gap: F64) -> Point {
  point = plot.point(x, value)
  Point { ..point, y: point.y + if point.y < plot.zero_y() { -gap } else { gap } }
}

// Names a place where the curve crosses the axis, in the corner that the curve leaves empty.
fn crossing(plot: Plot, from: Microns, to: Microns, is_rising: Bool = false) -> Label {
  dx = if is_rising != plot.is_flipped { -26.0 } else { 26.0 }
  Label {
    text: numbers.places(from, to),
    center: plot.on_axis((from + to) / 2) + Point { x: dx, y: -13.0 },
  }
}
