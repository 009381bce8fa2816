// Generated beams for the tests.
import ../editing/examples { corner, couple, load }
import ./beam {
  Beam, Corner, Couple, Holding, PointLoad, Position, max_corners, max_couples, max_length,
  max_loads, min_length, min_span,
}

pub fn is_close(found: F64, expected: F64, within: F64 = 1e-6) -> Bool {
  (found - expected).abs() <= within
}

pub type Small = Int where 0 <= it <= 6
pub type Length = Int where min_length <= it <= max_length

// Round numbers make things coincide, cancel and tie. Wild ones reach the limits, and short ones
// are wild ones that are squeezed onto a beam of any length.
pub type AnyLayout =
  | round(a: Small, b: Small, loads: List<(Small, Small)>, corners: List<(Small, Small)>)
  | wild(a: Position, b: Position, loads: List<PointLoad>, corners: List<Corner>)
  | short(length: Length, a: Position, b: Position, loads: List<PointLoad>, corners: List<Corner>)

fn AnyLayout.beam(self) -> Beam {
  match self {
    :round(a, b, loads, corners) => arrange(
      600,
      (a * 100, b * 100),
      loads.map(((at, size)) => load(at * 100, size - 3)),
      corners.map(((at, size)) => corner(at * 100, size)),
    )
    :wild(a, b, loads, corners) => arrange(max_length, (a, b), loads, corners)
    :short(length, a, b, loads, corners) => arrange(
      length,
      (a * length / max_length, b * length / max_length),
      loads.map(each => PointLoad { ..each, at: each.at * length / max_length }),
      corners.map(each => Corner { ..each, at: each.at * length / max_length }),
    )
  }
}

// The couples are optional, so that plenty of beams have none.
pub data AnyBeam { layout: AnyLayout, holding: Holding, couples: List<Couple>? }

pub fn AnyBeam.beam(self) -> Beam {
  beam = @layout.beam()
  couples = (@couples else []).first_items(max_couples).map(each => match @layout {
    :round(..) => couple(each.at % 7 * 100, each.torque % 7)
    else => Couple { ..each, at: each.at * beam.length / max_length }
  })

  if @holding == :pin_and_roller { return Beam { ..beam, couples } }
  Beam { ..beam, holding: @holding, a: 0, b: beam.length, couples }
}

// A beam whose right half is the image of its left, so that each peak off its middle has a twin.
pub fn AnyBeam.symmetric(self) -> Beam {
  beam = @beam()
  end = beam.length
  a = beam.a / 2
  loads = beam.loads.first_items(max_loads / 2)
  corners =
    beam.corners.first_items(max_corners / 2).map(each => Corner { ..each, at: each.at / 2 })
  couples = beam.couples.first_items(max_couples / 2)
  Beam {
    length: end,
    a,
    b: end - a,
    loads: loads + loads.map(each => PointLoad { ..each, at: end - each.at }),
    corners: corners + corners.reversed().map(each => Corner { ..each, at: end - each.at }),
    couples: couples + couples.map(each => Couple { at: end - each.at, torque: -each.torque }),
  }
}

// Puts the supports apart and the corners in order, and drops any parts that are too many.
pub fn arrange(length: Int, supports: (Int, Int), loads: [PointLoad], corners: [Corner]) -> Beam {
  a = min(min(supports.0, supports.1), length - min_span)
  outline = corners.first_items(if corners.size == 1 { 0 } else { max_corners })
  Beam {
    length,
    a,
    b: max(max(supports.0, supports.1), a + min_span),
    loads: loads.first_items(max_loads),
    corners: outline.sorted_by(each => each.at),
  }
}
