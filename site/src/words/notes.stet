// What the results say of the supports, under their figures.
import ../statics/analysis { Analysis }
import ../statics/beam { Beam, Support }
import ../statics/reactions { Reactions }

pub type Kind = all_well | pulls_down | light
pub data Note { kind: Kind, text: Text }

// A pull comes first, and lightness never hides it.
pub fn about(analysis: Analysis) -> List<Note> {
  (supports, reactions) = (analysis.beam.supports(), analysis.reactions)
  pulling = supports.filter(support => reactions.pulls_down(support))
  light = supports.filter(support => reactions.is_light(support))
  if pulling.is_empty() and light.is_empty() { return [of_no_trouble(analysis.beam)] }
  pulling.map(of_a_pull) + light.map(support => of_lightness(reactions, support))
}

fn of_no_trouble(beam: Beam) -> Note {
  text = if beam.has_wall() {
    "The wall doesn't have to pull down."
  } else {
    "Neither support has to pull down, so the beam can just rest on them."
  }

  Note { kind: :all_well, text }
}

fn of_a_pull(support: Support) -> Note {
  text: Text = match support {
    :wall => "The wall has to pull down."
    :a | :b =>
      "Support {support.label} has to pull down. Unless it's anchored, the beam tips off it."
  }

  Note { kind: :pulls_down, text }
}

fn of_lightness(reactions: Reactions, support: Support) -> Note {
  amount = if reactions.at(support).numerator == 0 { "nothing" } else { "almost nothing" }
  Note { kind: :light, text: "Support {support.label} carries {amount}." }
}
