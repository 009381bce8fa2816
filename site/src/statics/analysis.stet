// All that the page says about a beam.
import ./beam { Beam }
import ./crest { crest_of }
import ./deflection { Deflection }
import ./peak { Peak, Reading, peaks_of }
import ./reactions { Reactions }
import ./stretch { Stretch, stretches_of }
import ./turn { Turn, turns_of }
import ./zone { Zone, zones_of }

pub type Analysis {
  pub readonly beam: Beam,
  pub readonly reactions: Reactions,
  pub readonly stretches: List<Stretch>,
  pub readonly peaks: List<Peak>,
  pub readonly turns: List<Turn>,
  pub readonly zones: List<Zone>,
  // The places inside a stretch where the shear passes through zero.
  pub readonly crests: List<Reading>,
  pub readonly deflection: Deflection,
}

pub fn Analysis.of(beam: Beam) -> Analysis {
  stretches = stretches_of(beam)
  Analysis {
    beam,
    reactions: Reactions.of(beam),
    stretches,
    peaks: peaks_of(stretches),
    turns: turns_of(stretches),
    zones: zones_of(stretches),
    crests: stretches.filter_map(inner_crest),
    deflection: Deflection.of(beam, stretches),
  }
}

fn inner_crest(stretch: Stretch) -> Reading? {
  at = crest_of(stretch)
  if at == stretch.start() or at == stretch.end() { return none }
  Reading { at, moment: stretch.moment_at(at) }
}
