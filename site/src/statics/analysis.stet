// All that the page says about a beam.
import ./beam { Beam }
import ./peak { Peak, peaks_of }
import ./reactions { Reactions }
import ./stretch { Stretch, stretches_of }
import ./turn { Turn, turns_of }

pub type Analysis {
  pub readonly beam: Beam,
  pub readonly reactions: Reactions,
  pub readonly stretches: List<Stretch>,
  pub readonly peaks: List<Peak>,
  pub readonly turns: List<Turn>,
}

pub fn Analysis.of(beam: Beam) -> Analysis {
  stretches = stretches_of(beam)
  (peaks, turns) = (peaks_of(stretches), turns_of(stretches))
  Analysis { beam, reactions: Reactions.of(beam), stretches, peaks, turns }
}
