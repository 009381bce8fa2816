// Small goals that are quicker to reach by feel than by algebra.
import ../statics/analysis { Analysis }
import ../statics/beam { Beam, Support }
import ../statics/fraction { Fraction }
import ./examples { bare, corner, load }

pub type Puzzle = plank | fair_shares | lift | no_sag | serpent

pub data Card { title: Text, goal: Text, lesson: Text }

pub fn Puzzle.card(self) -> Card {
  match self {
    :plank => Card {
      title: "Walk the plank",
      goal: "Slide the point load until the beam is just about to tip, and A carries nothing.",
      lesson: "About B, 8 kN at 1.5 m balances the plank's own 12 kN at 1 m.",
    }
    :fair_shares => Card {
      title: "Fair shares",
      goal: "Move the supports until they carry the same force.",
      lesson: "They're equally far from the triangle's centroid, which is two thirds of the way along.",
    }
    :lift => Card {
      title: "Lift the pile",
      goal: "This concrete pile cracks at 9 kN·m. Move the supports so that it doesn't.",
      lesson: "The best places are 0.207 of the length from each end, where sagging and arching are equal.",
    }
    :no_sag => Card {
      title: "Never sag",
      goal: "Move the supports so that nothing sags. Keep them at least 5 m apart, with neither pulling down.",
      lesson: "Weight on an overhang levers the span upward.",
    }
    :serpent => Card {
      title: "The serpent",
      goal: "Slide the four loads until the bend turns three times.",
      lesson: "The moment only changes direction at a force, so the forces have to take turns.",
    }
  }
}

pub fn Puzzle.start(self) -> Beam {
  long = Beam { length: 1000, a: 0, b: 1000 }
  pile = Beam { ..long, corners: [corner(0, 4), corner(1000, 4)] }
  match self {
    :plank => Beam {
      ..bare,
      a: 50,
      b: 400,
      loads: [load(200, 8)],
      corners: [corner(0, 2), corner(600, 2)],
    }
    :fair_shares => Beam { ..bare, corners: [corner(0, 0), corner(600, 12)] }
    :lift => pile
    :no_sag => Beam { ..pile, loads: [load(300, 20)] }
    :serpent => Beam {
      ..long,
      loads: [load(200, 10), load(400, 10), load(600, -10), load(800, -10)],
    }
  }
}

pub type Verdict = unsolved | solved | altered

pub fn Puzzle.judge(self, analysis: Analysis) -> Verdict {
  claim if analysis.beam.has_wall() or analysis.beam.couples.size > 0 { result == :altered }

  if not @allows(analysis.beam) { return :altered }
  if @is_met_by(analysis) { :solved } else { :unsolved }
}

// A puzzle lets either the point loads slide or the supports, and nothing else may change.
fn Puzzle.allows(self, beam: Beam) -> Bool {
  start = @start()
  if beam.has_wall() or not beam.couples.is_empty() { return false }
  if beam.length != start.length or beam.corners != start.corners { return false }
  if self is not :plank | :serpent { return beam.loads == start.loads }
  (beam.a, beam.b) == (start.a, start.b)
    and beam.loads.map(each => each.force) == start.loads.map(each => each.force)
}

// This is 9 kN·m, in the trillionths of a newton centimeter that a formula gives.
const cracking_moment = Fraction { numerator: 900_000 * 1_000_000_000_000 }

fn Puzzle.is_met_by(self, analysis: Analysis) -> Bool {
  reactions = analysis.reactions
  match self {
    :plank => reactions.a == 0
    :fair_shares => reactions.a == reactions.b
    :lift => analysis.peaks.all(peak => cracking_moment.is_larger_than(peak.moment))
    :no_sag => analysis.beam.span() >= 500
      and analysis.zones.all(zone => zone.bend != :sagging)
      and not Support.all.any(support => reactions.pulls_down(support))
    :serpent => analysis.turns.size >= 3
  }
}
