import ../editing/examples { corner }
import ../statics/analysis { Analysis }
import ../statics/beam { Beam }

// An even load w on the first c meters of a span L puts R = wc(2L − c)/2L on A, and the greatest
// moment is R²/2w. Many of these crests are between micrometers, and some are half a hundredth.
test "a greatest moment is written as the textbook's exact one would be rounded" {
  for span in 2..=12 {
    for loaded in 1..=span {
      for intensity in 1..=50 {
        corners = [0, loaded * 100].map(at => corner(at, intensity))
        peaks = Analysis.of(Beam { length: span * 100, a: 0, b: span * 100, corners }).peaks
        (above, below) = (intensity * (loaded * (2 * span - loaded)).pow(2), 8 * span * span)
        expect moment_from_trillionths(peaks[0].moment)
          == decimal((100 * above + below / 2) / below, 2)
      }
    }
  }
}
