// Beams to start from. Positions are in centimeters.
import ../statics/beam { Beam, Corner, Couple, PointLoad }

pub fn load(at: Int, kilonewtons: Int) -> PointLoad { PointLoad { at, force: kilonewtons * 1000 } }

pub fn corner(at: Int, per_meter: Int) -> Corner { Corner { at, intensity: per_meter * 10 } }

pub fn couple(at: Int, kilonewton_meters: Int) -> Couple {
  Couple { at, torque: kilonewton_meters * 1000 }
}

pub const opening = Beam {
  length: 1000,
  a: 150,
  b: 800,
  loads: [load(300, 15), load(1000, 10)],
  corners: [corner(0, 4), corner(400, 4), corner(650, 11), corner(850, 11)],
}

pub const bare = Beam { length: 600, a: 0, b: 600 }

pub table Example | title: Str {
  mixed           | "A bit of everything"
  point           | "One point load"
  even            | "An even load"
  triangle        | "A triangular load"
  four_point      | "Four-point bending"
  diving_board    | "A diving board"
  cantilever      | "A cantilever"
  couple          | "A couple"
  snowdrift       | "Snow against a wall"
  empty           | "A bare beam"
}

pub fn Example.beam(self) -> Beam {
  match self {
    :mixed => opening
    :point => Beam { ..bare, loads: [load(200, 18)] }
    :even => Beam { ..bare, corners: [corner(0, 8), corner(600, 8)] }
    :triangle => Beam { ..bare, corners: [corner(0, 0), corner(600, 12)] }
    :four_point => Beam { ..bare, loads: [load(200, 15), load(400, 15)] }
    :diving_board => Beam { ..bare, b: 200, loads: [load(600, 10)] }
    :cantilever => Beam {
      length: 300,
      holding: :wall_at_left,
      a: 0,
      b: 300,
      loads: [load(300, 10)],
      corners: [corner(0, 4), corner(300, 4)],
    }
    :couple => Beam { ..bare, couples: [couple(200, 12)] }
    :snowdrift => Beam {
      ..bare,
      b: 480,
      corners: [corner(0, 3), corner(300, 3), corner(480, 7), corner(600, 14)],
    }
    :empty => bare
  }
}
