// Loads sit on whole centimeters, but a peak can fall anywhere, so formulas are read more finely.
pub const microns_per_cm = 10_000

// Micrometers from the beam's left end.
pub type Microns = Int where 0 <= it <= 20_000_000

// A polynomial in x, which is in centimeters.
pub data Cubic { constant: Int = 0, linear: Int = 0, square: Int = 0, cube: Int = 0 }

pub fn Cubic.plus(self, other: Cubic) -> Cubic {
  Cubic {
    constant: @constant + other.constant,
    linear: @linear + other.linear,
    square: @square + other.square,
    cube: @cube + other.cube,
  }
}

pub fn Cubic.times(self, factor: Int) -> Cubic {
  Cubic {
    constant: @constant * factor,
    linear: @linear * factor,
    square: @square * factor,
    cube: @cube * factor,
  }
}

pub fn Cubic.slope(self) -> Cubic {
  Cubic { constant: @linear, linear: 2 * @square, square: 3 * @cube }
}

pub spec fn Cubic.is_within(self, most: Cubic) -> Bool {
  -most.constant <= @constant <= most.constant
    and -most.linear <= @linear <= most.linear
    and -most.square <= @square <= most.square
    and -most.cube <= @cube <= most.cube
}

// The value in trillionths, of which there's a whole number at every micrometer.
pub fn Cubic.at(self, x: Microns) -> i128 {
  claim result == @value(x)

  k = i128(microns_per_cm)
  ((i128(@cube) * x + k * @square) * x + k * k * @linear) * x + k * k * k * @constant
}

pub spec fn Cubic.value(self, x: Int) -> Int {
  k = microns_per_cm
  @constant * k * k * k + @linear * k * k * x + @square * k * x * x + @cube * x * x * x
}

// The value at `x / parts` micrometers, times the cube of `parts`.
pub spec fn Cubic.finer_value(self, x: Int, parts: Int) -> Int {
  opaque
  k = microns_per_cm * parts
  @constant * k * k * k + @linear * k * k * x + @square * k * x * x + @cube * x * x * x
}

// The derivative for each centimeter, which is in trillionths too.
pub spec fn Cubic.gradient(self, x: Int) -> Int {
  k = microns_per_cm
  @linear * k * k * k + 2 * @square * k * k * x + 3 * @cube * k * x * x
}

// This has the sign of the second derivative.
pub spec fn Cubic.curvature(self, x: Int) -> Int { @square * microns_per_cm + 3 * @cube * x }
