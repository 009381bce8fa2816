// Generated beams for the tests of the figure, and the scenes that they're drawn in.
import random
import ../editing/examples { corner, couple, load }
import ../statics/analysis { Analysis }
import ../statics/beam { Beam, Holding, max_couples, max_loads }
import ../statics/samples { arrange }
import ./frame { Frame }
import ./scales { Scales }
import ./scene { Scene }

// The widths that a figure can have, in pixels.
pub type Width = Int where 240 <= it <= 1100

pub fn scene_for(beam: Beam, width: F64) -> Scene {
  Scene { frame: Frame { width, length: beam.length }, scales: Scales.fitting(Analysis.of(beam)) }
}

// Places on a 6 m beam, which are bunched at its ends and its middle.
const spots = [0, 10, 30, 50, 80, 120, 250, 280, 300, 310, 330, 360, 480, 530, 570, 590, 600]

pub type Spot = Int where 0 <= it < spots.size

// These sizes put a knob at every height that it can have.
pub type Amount = Int where -29 <= it <= 29

// A beam whose parts are likely to be in each other's way when they're drawn.
pub data Crowd {
  wall: Holding?,
  supports: (Spot, Spot),
  loads: List<(Spot, Amount)>,
  couples: List<(Spot, Amount)>,
  corners: List<(Spot, Amount)>,
}

pub fn Crowd.beam(self) -> Beam {
  beam = arrange(
    600,
    (spots[@supports.0], spots[@supports.1]),
    @loads.map(((at, size)) => load(spots[at], size)),
    @corners.map(((at, size)) => corner(spots[at], size.abs())),
  )

  couples = @couples.first_items(max_couples).map(((at, size)) => couple(spots[at], size))
  holding = @wall else :pin_and_roller
  if holding == :pin_and_roller { return Beam { ..beam, couples } }
  Beam { ..beam, holding, a: 0, b: beam.length, couples }
}

// A browser is too slow for hundreds of crowds, so its tests take these. Every fourth has a wall.
pub fn some_crowds(count: Int) -> List<Beam> {
  var dice = random.new(1)
  List.filled_by(
    count,
    i => Crowd {
      wall: if i % 4 == 3 { Holding.all[1 + dice.below(2)] } else { none },
      supports: (dice.below(spots.size), dice.below(spots.size)),
      loads: some_parts(edit dice, max_loads),
      couples: some_parts(edit dice, 2),
      corners: some_parts(edit dice, 4),
    }.beam(),
  )
}

fn some_parts(edit dice: random.Rng, most: Int) -> List<(Spot, Amount)> {
  List.filled_by(dice.below(most + 1), _ => (dice.below(spots.size), dice.below(59) - 29))
}
