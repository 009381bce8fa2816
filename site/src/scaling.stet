// The figures' vertical scales. They keep still during a drag, so that the diagrams are seen to
// grow and shrink, and then settle to fit the beam.
import ./bench
import ./dragging
import ./drawing/scales { Scales }

const settling_ms = 260.0

// The scales that the last drag ended with, and the share of them that's still in use.
var fading: (Scales, F64)? = none

pub live scales = (dragging.scales_before else resting_scales()).stretched_for(bench.analysis)

fn resting_scales() -> Scales {
  fitted = Scales.fitting(bench.analysis)
  (earlier, share) = @fading else return fitted
  fitted + (earlier - fitted) * share
}

pub action settle_from(earlier: Scales) {
  restart if running

  if Window.matches_media("(prefers-reduced-motion: reduce)") { return }
  @fading = (earlier, 1.0)
  began = await Window.next_frame()
  while @fading is not none {
    now = await Window.next_frame()
    left = 1.0 - (now - began) / settling_ms
    @fading = if left > 0.0 { (earlier, left * left) } else { none }
  }
}
