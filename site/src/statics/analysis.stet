// All that the page says about a beam.
import ./beam { Beam }
import ./crest { crest_of, falls, rises }
import ./cubic { microns_per_cm }
import ./deflection { Deflection }
import ./peak { Peak, Reading, are_peaks_of, peaks_of }
import ./reactions { Reactions, flags_a_support_that_pulls, marks_a_light_support }
import ./stretch { Stretch, are_stretches_of, stretches_of }
import ./turn { Turn, are_turns_of, turns_of }
import ./zone { Zone, describe, zones_of }

pub type Analysis {
  pub readonly beam: Beam,
  pub readonly reactions: Reactions,
  pub readonly stretches: List<Stretch>,
  pub readonly peaks: List<Peak>,
  pub readonly turns: List<Turn>,
  pub readonly zones: List<Zone>,
  // The places inside a stretch where the shear passes through zero.
  pub readonly crests: List<Reading>,
  pub readonly deflection: Deflection,
}
  // The page only reads its answers from here, so these are the rules that it keeps.
  claim @reactions.balance_forces(@beam) and @reactions.balance_moments(@beam)
  claim @reactions.come_from_supports(@beam) and @reactions.flag_pulling(@beam)
  claim @reactions.mark_lightness(@beam)
  // The formulas are held to these same reactions.
  claim @reactions == Reactions.of(@beam)
  claim are_stretches_of(@stretches, @beam)
  claim are_peaks_of(@peaks, @stretches)
  claim are_turns_of(@turns, @stretches)
  claim describe(@zones, @stretches, 2 * @beam.length * microns_per_cm)
  claim every crest in @crests {
    any stretch in @stretches { is_inner_crest(stretch, crest) }
  }
  claim every stretch in @stretches {
    if bulges(stretch) {
      any crest in @crests { is_inner_crest(stretch, crest) }
    }
  }

pub fn Analysis.of(beam: Beam) -> Analysis {
  claim result.beam == beam

  // Every beam gets an answer. Nothing overflows, and every search ends.
  claim never panics
  claim terminates

  proof flags_a_support_that_pulls(beam)
  proof marks_a_light_support(beam)
  stretches = stretches_of(beam)
  Analysis {
    beam,
    reactions: Reactions.of(beam),
    stretches,
    peaks: peaks_of(stretches),
    turns: turns_of(stretches),
    zones: zones_of(stretches),
    crests: stretches.filter_map(inner_crest),
    deflection: Deflection.of(beam, stretches),
  }
}

spec fn is_inner_crest(stretch: Stretch, crest: Reading) -> Bool {
  stretch.start() < crest.at < stretch.end()
    and rises(stretch, stretch.start(), crest.at)
    and falls(stretch, crest.at, stretch.end())
    and crest.moment.numerator == stretch.moment.value(crest.at)
    and crest.moment.denominator == stretch.denominator
}

// Somewhere inside the stretch, the moment is higher than at both of its ends.
spec fn bulges(stretch: Stretch) -> Bool {
  formula = stretch.moment
  any x in stretch.start()..stretch.end() {
    formula.value(x) > max(formula.value(stretch.start()), formula.value(stretch.end()))
  }
}

fn inner_crest(stretch: Stretch) -> Reading? {
  claim if result is some(crest) { is_inner_crest(stretch, crest) } else { not bulges(stretch) }

  at = crest_of(stretch)
  if at == stretch.start() or at == stretch.end() { return none }
  Reading { at, moment: stretch.moment_at(at) }
}
