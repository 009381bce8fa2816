// The stack of figures.
import browser
import page
import ../bench
import ../probe
import ../scaling
import ./beam_figure { BeamFigure }
import ./bent_shape { BentShape }
import ./diagrams { MomentDiagram, ShearDiagram }
import ./frame { Frame }
import ./scene { Scene }

const narrowest = 240.0

// A mouse's press enters the number that's being typed, but a finger's leaves the focus in its
// field. This has to run before a part is picked up, since an entry ends a drag.
fn leave_fields_on_a_press(figures: HTMLElement) {
  figures.on_pointerdown(_ => {
    if document.active_element?.as<HTMLInputElement>() is some(field) { field.blur() }
  }, capture: true)
}

pub view Sheet() {
  var width = 896.0
  live frame = Frame { width: @width, length: bench.beam.length }

  task follow_width {
    await page.watch_rect("#figures", found => if found is some(box) {
      @width = max(box.width.round(), narrowest)
    })
  }

  <div id="figures" on.mount={leave_fields_on_a_press(element)}>
    <BeamFigure scene={Scene { frame: @frame, scales: scaling.scales }}/>
    <div on.pointerleave={if not event.touch { probe.clear() }}>
      <ShearDiagram frame={@frame}/>
      <MomentDiagram frame={@frame}/>
    </div>
    <BentShape frame={@frame}/>
  </div>
}
