// Sets out every force and couple, so that a student can see the reactions balance the loads.
import fields
import ../editing/parts { Part }
import ../statics/beam { Beam, Position, cm_per_meter }
import ../statics/fraction { Fraction }
import ../statics/reactions { Reactions, ramp_moment, ramp_weight }
import ./numbers

pub data Line { name: Text, force: Text, at: Text, moment: Text }
pub Line is fields.Fields

pub fn pivot_name(beam: Beam) -> Text {
  if beam.has_wall() { "the wall" } else { "A" }
}

fn pivot(beam: Beam) -> Position {
  beam.position_of(if beam.has_wall() { :wall } else { :a })
}

// An upward force and its counterclockwise moment, both times the reactions' denominator.
data Entry { name: Text, force: Int, at: Text, moment: Int }

// The last line is the total of the others. It's added up here, and not just written as zero.
pub fn lines(beam: Beam, reactions: Reactions) -> List<Line> {
  denominator = reactions.denominator
  var entries = point_loads(beam, denominator)
    + ramps(beam)
    + couples(beam, denominator)
    + supports(beam, reactions)
  entries.push(Entry {
    name: "Total",
    force: entries.sum(entry => entry.force),
    at: "",
    moment: entries.sum(entry => entry.moment),
  })

  entries.map(entry => Line {
    name: entry.name,
    force: numbers.reaction(Fraction { numerator: entry.force, denominator }),
    at: entry.at,
    moment: numbers.turning(Fraction { numerator: entry.moment, denominator }),
  })
}

fn acting_at(beam: Beam, part: Part, force: Int) -> Entry {
  at = part.position(beam)
  Entry { name: part.title(), force, at: numbers.meters(at), moment: force * (at - pivot(beam)) }
}

fn point_loads(beam: Beam, denominator: Int) -> List<Entry> {
  List.filled_by(
    beam.loads.size,
    i => acting_at(beam, :load(i), -beam.loads[i].force * denominator),
  )
}

fn couples(beam: Beam, denominator: Int) -> List<Entry> {
  List.filled_by(beam.couples.size, i => Entry {
    name: Part.couple(i).title(),
    force: 0,
    at: numbers.meters(beam.couples[i].at),
    moment: beam.couples[i].torque * cm_per_meter * denominator,
  })
}

fn supports(beam: Beam, reactions: Reactions) -> List<Entry> {
  forces = beam.supports()
    .map(support => acting_at(beam, :support(support), Int(reactions.at(support).numerator)))

  if not beam.has_wall() { return forces }
  [
    Entry { ..forces[0], name: "Wall's force" },
    Entry { ..forces[0], name: "Wall's moment", force: 0, moment: reactions.wall_moment },
  ]
}

// Each ramp of the spread load acts as one force at its centroid.
fn ramps(beam: Beam) -> List<Entry> {
  beam.ramps().filter(ramp => ramp_weight(ramp) > 0).map(ramp => Entry {
    name: "Spread, {numbers.meters(ramp.left.at)} to {numbers.meters(ramp.right.at)} m",
    force: -ramp_weight(ramp) * beam.span(),
    at: numbers.rounded(
      Fraction { numerator: ramp_moment(ramp, 0), denominator: ramp_weight(ramp) },
      2,
      3,
    ),
    moment: -ramp_moment(ramp, pivot(beam)) * beam.span(),
  })
}
