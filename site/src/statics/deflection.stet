// The shape into which a beam of even stiffness bends. It's only for a picture, so it uses floats.
import ./beam { Beam }
import ./cubic { Microns, microns_per_cm }
import ./stretch { Stretch, are_joined }

const pieces_per_beam = 100

// `rise` is the upward deflection times the stiffness EI, in kN·m³.
pub data Node { at: Microns, rise: F64 }

pub data Deflection { nodes: List<Node> }

// The nodes go from the left end to `end`, and no two are at the same place.
spec fn run_up_to(nodes: [Node], end: Int) -> Bool {
  nodes.size > 0
    and nodes[0].at == 0
    and nodes[nodes.size - 1].at == end
    and every i in 1..nodes.size { nodes[i - 1].at < nodes[i].at }
}

// Bends the beam as if its left end were clamped, and then tilts it to rest on its supports, or to
// leave a wall at the right level.
pub fn Deflection.of(beam: Beam, stretches: [Stretch]) -> Deflection {
  proved require are_joined(stretches) and stretches[stretches.size - 1].to == beam.length
  claim never panics

  (clamped, last_slope) = from_clamped_end(beam, stretches)
  (a, b) = (beam.a * microns_per_cm, beam.b * microns_per_cm)
  (anchor, tilt) = match beam.holding {
    :pin_and_roller => (a, (clamped.rise_at(b) - clamped.rise_at(a)) / F64(b - a))
    :wall_at_left => return clamped
    :wall_at_right => (beam.length * microns_per_cm, last_slope / 1e6)
  }

  lift = clamped.rise_at(anchor)
  Deflection {
    nodes: clamped.nodes.map(node => Node {
      ..node,
      rise: node.rise - lift - tilt * F64(node.at - anchor),
    }),
  }
}

// Integrates the moment twice, by Simpson's rule. It also gives the right end's rise for each
// meter.
fn from_clamped_end(beam: Beam, stretches: [Stretch]) -> (Deflection, F64) {
  proved require are_joined(stretches)
  claim never panics
  claim run_up_to(result.0.nodes, stretches[stretches.size - 1].end())

  var nodes: List<Node> = [Node { at: 0, rise: 0.0 }]
  var slope = 0.0, rise = 0.0
  for i, stretch in stretches {
    invariant run_up_to(nodes, if i == 0 { 0 } else { stretches[i - 1].end() })

    pieces = ((stretch.to - stretch.from) * pieces_per_beam).ceil_div(beam.length)
    for piece in 1..pieces + 1 {
      invariant run_up_to(
        nodes,
        stretch.start() + (stretch.end() - stretch.start()) * (piece - 1) / pieces,
      )

      from = nodes[nodes.size - 1].at
      to = stretch.start() + (stretch.end() - stretch.start()) * piece / pieces
      meters = F64(to - from) / 1e6
      moments = [from, (from + to) / 2, to].map(x => stretch.moment_at(x).to_float() / 1e17)
      rise += meters * (slope + meters * (moments[0] + 2.0 * moments[1]) / 6.0)
      slope += meters * (moments[0] + 4.0 * moments[1] + moments[2]) / 6.0
      nodes.push(Node { at: to, rise })
    }
  }

  (Deflection { nodes }, slope)
}

pub fn Deflection.rise_at(self, x: Microns) -> F64 {
  next = max(@nodes.partition_point(node => node.at < x), 1)
  (left, right) = (@nodes[next - 1], @nodes[next])
  left.rise + (right.rise - left.rise) * F64(x - left.at) / F64(right.at - left.at)
}

pub fn Deflection.between(self, from: Microns, to: Microns) -> List<Node> {
  inside = @nodes.filter(node => from < node.at < to)
  [Node { at: from, rise: @rise_at(from) }] + inside + [Node { at: to, rise: @rise_at(to) }]
}
