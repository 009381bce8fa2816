// The shear force and bending moment diagrams.
import ../bench
import ../dragging
import ../probe
import ../scaling
import ../words/numbers
import ./cut_marks { CutOnPlot, reading }
import ./cut_stops
import ./frame { Frame }
import ./lettering/plot_labels
import ./lettering/written { Labels }
import ./plot { Plot, Quantity, height }

pub view ShearDiagram(frame: Frame) {
  plot = Plot { quantity: :shear, frame, axis: scaling.scales.shear }

  <figure id="shear">
    <figcaption>
      <Title quantity={:shear}/><small>"Point at a diagram to cut the beam there"</small>
    </figcaption>
    <Diagram plot={plot}>
      <path class="area shear" d={plot.whole_path(bench.analysis.stretches)}/>
      for crest in bench.analysis.crests key crest.at {
        x = frame.fine_x(crest.at)
        <line class="tie" x1={x} x2={x} y1={plot.zero_y()} y2={height}/>
        <circle class="zero shear" cx={x} cy={plot.zero_y()} r="3.5"/>
      }
      <Labels labels={plot_labels.for_shear(plot, bench.analysis)}/>
    </Diagram>
  </figure>
}

pub view MomentDiagram(frame: Frame) {
  var is_flipped = false

  plot = Plot { quantity: :moment, frame, axis: scaling.scales.moment, is_flipped: @is_flipped }

  <figure id="moment">
    <figcaption>
      <Title quantity={:moment}/>
      <label><input type="checkbox" checked={edit @is_flipped}/>"Draw sagging downward"</label>
    </figcaption>
    <Diagram plot={plot}>
      for i, zone in bench.analysis.zones key i {
        if zone.bend == :straight { continue }
        <path
          class="area bend-{zone.bend.name}"
          d={plot.path(bench.analysis.stretches, zone.start(), zone.end())}
        />
      }
      <MomentMarks plot={plot}/>
      <Labels labels={plot_labels.for_moment(plot, bench.analysis)}/>
    </Diagram>
  </figure>
}

view MomentMarks(plot: Plot) {
  for crest in bench.analysis.crests key crest.at {
    top = plot.point(crest.at, crest.moment)
    <line class="tie" x1={top.x} x2={top.x} y1="0" y2={top.y}/>
  }
  for i, turn in bench.analysis.turns key i {
    (from, to) = (plot.on_axis(turn.start()), plot.on_axis(turn.end()))
    <rect
      class="turn"
      x={from.x - 5.0}
      y={from.y - 5.0}
      width={to.x - from.x + 10.0}
      height="10"
      rx="5"
    />
  }
  for i, peak in bench.analysis.peaks key i {
    (from, to) = (plot.point(peak.from, peak.moment), plot.point(peak.to, peak.moment))
    <rect
      class="peak"
      x={from.x - 6.0}
      y={from.y - 6.0}
      width={to.x - from.x + 12.0}
      height="12"
      rx="6"
    />
  }
}

view Title(quantity: Quantity) {
  <h2>"{quantity.title} "<small><i>{quantity.symbol}</i>", {quantity.unit}"</small></h2>
  <div class="readout" role="status">
    if probe.cut is some(cut) {
      <p class="reading"><b>{reading(cut, quantity)}</b>" at {numbers.place(cut.at)} m"</p>
    }
  </div>
}

view Diagram(plot: Plot, children: view()) {
  frame = plot.frame

  <svg
    class="figure"
    viewBox="0 0 {frame.width} {height}"
    role="img"
    aria-label="{plot.quantity.title} diagram"
    tabindex="0"
    on.pointerdown={probe.point_at(frame, event.x)}
    on.pointermove={probe.point_at(frame, event.x)}
    on.pointercancel={probe.clear()}
    on.keydown.left.prevent={probe.step(:left)}
    on.keydown.right.prevent={probe.step(:right)}
    // A press doesn't take the focus, or tapping one diagram after the other would clear the cut.
    on.mousedown.prevent={}
    on.blur={probe.clear()}
  >
    for i, cm in cut_stops.breaks(bench.analysis) key i {
      <line class="guide" x1={frame.x(cm)} x2={frame.x(cm)} y1="4" y2={height}/>
    }
    <line class="axis" x1={frame.left()} x2={frame.right()} y1={plot.zero_y()} y2={plot.zero_y()}/>
    if dragging.stretches_before is some(stretches) {
      <path class="earlier" d={plot.whole_path(stretches)}/>
    }
    children()
    <CutOnPlot plot={plot} height={height}/>
  </svg>
}
