// The beam as it bends, colored as the moment diagram is.
import ../bench
import ../scaling
import ../statics/beam { Holding }
import ../statics/deflection { Node }
import ../statics/zone { Zone }
import ./frame { Frame, Point }

const height = 84.0
const top = 14.0
const bottom = 62.0

fn point(frame: Frame, node: Node) -> Point {
  Point {
    x: frame.fine_x(node.at),
    y: top + (bottom - top) * scaling.scales.rise.depth_of(node.rise),
  }
}

fn point_between(frame: Frame, from: Int, to: Int) -> Point {
  at = (from + to) / 2
  point(frame, Node { at, rise: bench.analysis.deflection.rise_at(at) })
}

// The outline of a support that holds the beam at this point.
fn prop(x: F64, y: F64, holding: Holding) -> Text {
  match holding {
    :pin_and_roller => "M{x},{y + 3.0} l8,13 h-16 z"
    :wall_at_left => "M{x},{y - 13.0} h-9 v26 h9 z"
    :wall_at_right => "M{x},{y - 13.0} h9 v26 h-9 z"
  }
}

pub view BentShape(frame: Frame) {
  level = point(frame, Node { at: 0, rise: 0.0 }).y

  <figure id="shape">
    <figcaption><h2>"Bent shape"</h2><small>"Much exaggerated"</small></figcaption>
    <svg class="figure" viewBox="0 0 {frame.width} {height}" role="img" aria-label="The bent beam">
      <line class="level" x1={frame.left()} x2={frame.right()} y1={level} y2={level}/>
      for support in bench.beam.supports() {
        <path
          class="prop"
          class.pulls={bench.analysis.reactions.pulls_down(support)}
          class.is-light={bench.analysis.reactions.is_light(support)}
          d={prop(frame.x(bench.beam.position_of(support)), level, bench.beam.holding)}
        />
      }
      for i, zone in bench.analysis.zones key i { <Length frame={frame} zone={zone}/> }
      for i, turn in bench.analysis.turns key i {
        center = point_between(frame, turn.start(), turn.end())
        <circle class="turn" cx={center.x} cy={center.y} r="5"/>
      }
    </svg>
  </figure>
}

// A length that has room is named.
view Length(frame: Frame, zone: Zone) {
  nodes = bench.analysis.deflection.between(zone.start(), zone.end())
  middle = point_between(frame, zone.start(), zone.end())

  <g class="bend-{zone.bend.name}">
    <polyline points={nodes.map(node => point(frame, node).pair()).join(" ")}/>
    if frame.fine_x(zone.end()) - frame.fine_x(zone.start()) > 90.0 and zone.bend != :straight {
      <text class="label" x={middle.x} y={middle.y - 15.0}>{zone.bend.name}</text>
    }
  </g>
}
