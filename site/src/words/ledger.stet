// Sets out every force and couple, so that a student can see the reactions balance the loads.
import fields
import ../editing/parts { Part }
import ../statics/beam { Beam, Position, cm_per_meter }
import ../statics/fraction { Fraction }
import ../statics/reactions { Reactions, ramp_moment, ramp_weight }
import ./numbers

pub data Line { name: Text, force: Text, at: Text, moment: Text }
pub Line is fields.Fields

pub fn pivot_name(beam: Beam) -> Text {
  if beam.has_wall() { "the wall" } else { "A" }
}

fn pivot(beam: Beam) -> Position {
  beam.position_of(if beam.has_wall() { :wall } else { :a })
}

// One term of the balance: an upward force and its counterclockwise moment, both times the
// reactions' denominator.
data Term { name: Text, force: Int, at: Text, moment: Int }

// The last line is the total of the others. It's added up here, and not just written as zero.
pub fn lines(beam: Beam, reactions: Reactions) -> List<Line> {
  denominator = reactions.denominator
  var terms = point_loads(beam, denominator)
    + ramps(beam)
    + couples(beam, denominator)
    + supports(beam, reactions)
  terms.push(Term {
    name: "Total",
    force: terms.sum(term => term.force),
    at: "",
    moment: terms.sum(term => term.moment),
  })

  terms.map(term => Line {
    name: term.name,
    force: numbers.force_from_newtons(Fraction { numerator: term.force, denominator }),
    at: term.at,
    moment: numbers.moment_from_newton_cm(Fraction { numerator: term.moment, denominator }),
  })
}

fn acting_at(beam: Beam, part: Part, force: Int) -> Term {
  at = part.position(beam)
  Term { name: part.title(), force, at: numbers.meters(at), moment: force * (at - pivot(beam)) }
}

fn point_loads(beam: Beam, denominator: Int) -> List<Term> {
  List.filled_by(
    beam.loads.size,
    i => acting_at(beam, :load(i), -beam.loads[i].force * denominator),
  )
}

fn couples(beam: Beam, denominator: Int) -> List<Term> {
  List.filled_by(beam.couples.size, i => Term {
    name: Part.couple(i).title(),
    force: 0,
    at: numbers.meters(beam.couples[i].at),
    moment: beam.couples[i].torque * cm_per_meter * denominator,
  })
}

fn supports(beam: Beam, reactions: Reactions) -> List<Term> {
  forces = beam.supports()
    .map(support => acting_at(beam, :support(support), Int(reactions.at(support).numerator)))

  if not beam.has_wall() { return forces }
  [
    Term { ..forces[0], name: "Wall's force" },
    Term { ..forces[0], name: "Wall's moment", force: 0, moment: reactions.wall_moment },
  ]
}

// Each ramp of the spread load acts as one force at its centroid.
fn ramps(beam: Beam) -> List<Term> {
  beam.ramps().filter(ramp => ramp_weight(ramp) > 0).map(ramp => Term {
    name: "Spread, {numbers.meters(ramp.left.at)} to {numbers.meters(ramp.right.at)} m",
    force: -ramp_weight(ramp) * beam.span(),
    at: numbers.rounded(
      Fraction { numerator: ramp_moment(ramp, 0), denominator: ramp_weight(ramp) },
      2,
      3,
    ),
    moment: -ramp_moment(ramp, pivot(beam)) * beam.span(),
  })
}
