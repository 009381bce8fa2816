// What the figures show at the cut.
import ../probe
import ../statics/cut { Cut }
import ../statics/fraction { Fraction }
import ../statics/zone { Bend }
import ./frame { Frame, Point }
import ./plot { Plot, Quantity }
import ./scene { beam_middle, ruler_y }
import ./shapes { arrow }

fn values_at(cut: Cut, quantity: Quantity) -> List<Fraction> {
  if quantity == :shear { cut.shears() } else { cut.moments() }
}

pub fn reading(cut: Cut, quantity: Quantity) -> Text {
  values = values_at(cut, quantity)
  "{quantity.symbol} = {values.map(value => quantity.write(value)).join(" → ")} {quantity.unit}"
}

pub view CutOnPlot(plot: Plot, height: F64) {
  cut = probe.cut else return
  x = plot.frame.fine_x(cut.at)
  values = values_at(cut, plot.quantity)

  <line class="cut" x1={x} x2={x} y1="0" y2={height}/>
  for i, value in values key i {
    <circle class="dot" cx={x} cy={plot.point(cut.at, value).y} r="4"/>
  }
}

// Fades what's right of the cut, and draws the force and the moment that stand in for it.
pub view CutOnBeam(frame: Frame) {
  cut = probe.cut else return
  x = frame.fine_x(cut.at)
  bend = Bend.under(cut.moment_before)
  down = F64(cut.shear_before.numerator.sign())

  <g class="free-body">
    <rect x={x} y="0" width={frame.width - x} height={ruler_y - 6.0} rx="12"/>
    <line class="cut" x1={x} x2={x} y1="12" y2={ruler_y}/>
    <g transform="translate({x} {beam_middle})">
      if down != 0.0 {
        <g class="shear">
          <polygon points={arrow(Point { x: 10.0, y: -20.0 * down }, 20.0 * down, 3.0)}/>
          <text x="10" y={31.0 * down}>"V"</text>
        </g>
      }
      if bend != :straight {
        <g class="bend-{bend.name}">
          <g transform="scale(1 {if bend == :sagging { 1 } else { -1 }})">
            <path class="curl" d="M22,21 A27,27 0 0 0 27,-15"/>
            <path d="M20,-23 l13,5 l-9,8 z"/>
          </g>
          <text x="44" y="0">"M"</text>
        </g>
      }
    </g>
  </g>
}
