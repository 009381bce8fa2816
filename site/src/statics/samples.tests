// Beams for the tests, written by hand or generated.
import random
import ../drawing/frame { Frame }
import ../drawing/scales { Scales }
import ../drawing/scene { Scene }
import ../editing/examples { corner, couple, load }
import ./analysis { Analysis }
import ./beam {
  Beam, Corner, Couple, Holding, PointLoad, Position, max_corners, max_couples, max_length,
  max_loads, min_length, min_span,
}

pub fn is_close(found: F64, expected: F64, within: F64 = 1e-6) -> Bool {
  (found - expected).abs() <= within
}

pub type Small = Int where 0 <= it <= 6
pub type Length = Int where min_length <= it <= max_length

// Round numbers make things coincide, cancel and tie. Wild ones reach the limits, and short ones
// are wild ones that are squeezed onto a beam of any length.
pub type AnyLayout =
  | round(a: Small, b: Small, loads: List<(Small, Small)>, corners: List<(Small, Small)>)
  | wild(a: Position, b: Position, loads: List<PointLoad>, corners: List<Corner>)
  | short(length: Length, a: Position, b: Position, loads: List<PointLoad>, corners: List<Corner>)

fn AnyLayout.beam(self) -> Beam {
  match self {
    :round(a, b, loads, corners) => arrange(
      600,
      (a * 100, b * 100),
      loads.map(((at, size)) => load(at * 100, size - 3)),
      corners.map(((at, size)) => corner(at * 100, size)),
    )
    :wild(a, b, loads, corners) => arrange(max_length, (a, b), loads, corners)
    :short(length, a, b, loads, corners) => arrange(
      length,
      (a * length / max_length, b * length / max_length),
      loads.map(each => PointLoad { ..each, at: each.at * length / max_length }),
      corners.map(each => Corner { ..each, at: each.at * length / max_length }),
    )
  }
}

// The couples are optional, so that plenty of beams have none.
pub data AnyBeam { layout: AnyLayout, holding: Holding, couples: List<Couple>? }

pub fn AnyBeam.beam(self) -> Beam {
  beam = @layout.beam()
  couples = (@couples else []).first_items(max_couples).map(each => match @layout {
    :round(..) => couple(each.at % 7 * 100, each.torque % 7)
    else => Couple { ..each, at: each.at * beam.length / max_length }
  })

  if @holding == :pin_and_roller { return Beam { ..beam, couples } }
  Beam { ..beam, holding: @holding, a: 0, b: beam.length, couples }
}

// A beam whose right half is the image of its left, so that each peak off its middle has a twin.
pub fn AnyBeam.symmetric(self) -> Beam {
  beam = @beam()
  end = beam.length
  a = beam.a / 2
  loads = beam.loads.first_items(max_loads / 2)
  corners =
    beam.corners.first_items(max_corners / 2).map(each => Corner { ..each, at: each.at / 2 })
  couples = beam.couples.first_items(max_couples / 2)
  Beam {
    length: end,
    a,
    b: end - a,
    loads: loads + loads.map(each => PointLoad { ..each, at: end - each.at }),
    corners: corners + corners.reversed().map(each => Corner { ..each, at: end - each.at }),
    couples: couples + couples.map(each => Couple { at: end - each.at, torque: -each.torque }),
  }
}

// The widths that a figure can have, in pixels.
pub type Width = Int where 240 <= it <= 1100

pub fn scene_for(beam: Beam, width: F64) -> Scene {
  Scene { frame: Frame { width, length: beam.length }, scales: Scales.fitting(Analysis.of(beam)) }
}

// Places on a 6 m beam, which are bunched at its ends and its middle.
const spots = [0, 10, 30, 50, 80, 120, 250, 280, 300, 310, 330, 360, 480, 530, 570, 590, 600]

pub type Spot = Int where 0 <= it < spots.size

// These sizes put a knob at every height that it can have.
pub type Amount = Int where -29 <= it <= 29

// A beam whose parts are likely to be in each other's way when they're drawn.
pub data Crowd {
  wall: Holding?,
  supports: (Spot, Spot),
  loads: List<(Spot, Amount)>,
  couples: List<(Spot, Amount)>,
  corners: List<(Spot, Amount)>,
}

pub fn Crowd.beam(self) -> Beam {
  beam = arrange(
    600,
    (spots[@supports.0], spots[@supports.1]),
    @loads.map(((at, size)) => load(spots[at], size)),
    @corners.map(((at, size)) => corner(spots[at], size.abs())),
  )

  couples = @couples.first_items(max_couples).map(((at, size)) => couple(spots[at], size))
  holding = @wall else :pin_and_roller
  if holding == :pin_and_roller { return Beam { ..beam, couples } }
  Beam { ..beam, holding, a: 0, b: beam.length, couples }
}

// A browser is too slow for hundreds of crowds, so its tests take these. Every fourth has a wall.
pub fn some_crowds(count: Int) -> List<Beam> {
  var dice = random.new(1)
  List.filled_by(
    count,
    i => Crowd {
      wall: if i % 4 == 3 { Holding.all[1 + dice.below(2)] } else { none },
      supports: (dice.below(spots.size), dice.below(spots.size)),
      loads: some_parts(edit dice, max_loads),
      couples: some_parts(edit dice, 2),
      corners: some_parts(edit dice, 4),
    }.beam(),
  )
}

fn some_parts(edit dice: random.Rng, most: Int) -> List<(Spot, Amount)> {
  List.filled_by(dice.below(most + 1), _ => (dice.below(spots.size), dice.below(59) - 29))
}

fn arrange(length: Int, supports: (Int, Int), loads: [PointLoad], corners: [Corner]) -> Beam {
  a = min(min(supports.0, supports.1), length - min_span)
  outline = corners.first_items(if corners.size == 1 { 0 } else { max_corners })
  Beam {
    length,
    a,
    b: max(max(supports.0, supports.1), a + min_span),
    loads: loads.first_items(max_loads),
    corners: outline.sorted_by(each => each.at),
  }
}
