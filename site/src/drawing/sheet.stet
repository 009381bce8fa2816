// The stack of figures.
import page
import ../bench
import ../probe
import ./beam_figure { BeamFigure }
import ./bent_shape { BentShape }
import ./diagrams { MomentDiagram, ShearDiagram }
import ./frame { Frame }
import ./scene { Scene }

const narrowest = 240.0

pub view Sheet() {
  var width = 896.0
  live frame = Frame { width: @width, length: bench.beam.length }

  task follow_width {
    await page.watch_rect("#figures", found => if found is some(box) {
      @width = max(box.width.round(), narrowest)
    })
  }

  <div id="figures">
    <BeamFigure scene={Scene { frame: @frame, scales: bench.scales }}/>
    <div on.pointerleave={if not event.touch { probe.clear() }}>
      <ShearDiagram frame={@frame}/>
      <MomentDiagram frame={@frame}/>
    </div>
    <BentShape frame={@frame}/>
  </div>
}
