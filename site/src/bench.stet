// The beam that's on the page, and what follows from it.
import ./drawing/scales { Scales }
import ./editing/examples
import ./statics/analysis { Analysis }

pub var beam = examples.opening
pub live analysis = Analysis.of(@beam)
pub live scales = Scales.fitting(@analysis)
