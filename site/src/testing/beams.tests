// The beams that several page tests open, and what they know of them.

// These are heights in the figure, for the opening beam.
pub const support_y = 168.0
pub const first_load_y = 69.0

pub const opening_reactions: List<Text> = ["32.29 kN up", "49.46 kN up"]

// These beams are worked out in the tests of the peaks and the turns.
pub const tied_crest = "/?beam=300.0.200x100.1000.300.4000x0.180.100.180"
pub const straight_turn = "/?beam=600.0.600x100.2000.200.-1000.400.1000.500.-2000x"

// This has 10 kN at 4 m left of A, and B is 2 m right of A.
pub const lifting_b = "/?beam=600.400.600x0.10000x"

// A 20 m beam with the most of everything. The point loads and the couples are all at `cm`.
pub fn heaviest_cantilever(wall: Str, cm: Int) -> Text {
  (loads, couples) = (List.filled(6, "{cm}.100000"), List.filled(4, "{cm}.-500000"))
  "/?beam=2000.{wall}x{loads.join(".")}x0.500.2000.500x{couples.join(".")}"
}
