import ../editing/examples { corner, load }
import ../statics/beam { Beam }
import ../statics/model
import ../statics/samples { AnyBeam, is_close }
import ../statics/stretch { stretches_of }

test "a triangular load reads as it does in a textbook" {
  beam = Beam { length: 600, a: 0, b: 600, corners: [corner(0, 0), corner(600, 12)] }
  only = stretches_of(beam)[0]
  expect shear(only, :decimals) == "−x² + 12"
  expect moment(only, :decimals) == "−0.333333x³ + 12x"
  expect moment(only, :fractions) == "−(1/3)x³ + 12x"
}

test "x is measured from the left end on every stretch" {
  stretches = stretches_of(Beam { length: 400, a: 100, b: 400, loads: [load(200, 10)] })
  expect stretches.map(each => shear(each, :fractions)) == ["0", "20/3", "−10/3"]
  expect stretches.map(each => moment(each, :fractions))
    == ["0", "(20/3)x − 20/3", "−(10/3)x + 40/3"]
}

// Works out a written formula, as someone with a calculator would.
fn evaluate(formula: Str, x: F64) -> F64 {
  terms =
    formula.replace("− ", "-").replace("−", "-").replace("+ ", "").replace("(", "").replace(")", "")
  terms.words().list().sum(written => {
    (number, power) = written.cut('x')
    (above, below) = number.cut('/')
    top = above.to_float() else if above == "-" { -1.0 } else { 1.0 }
    factor = match power {
      none => 1.0
      some("²") => x * x
      some("³") => x * x * x
      else => x
    }

    top / ((below else "1").to_float() else panic("not a number")) * factor
  })
}

test "what's written gives the right answer on a calculator" (sample: AnyBeam, notation: Notation) {
  beam = sample.beam()
  within = if notation == :decimals { 0.004 } else { 1e-6 }
  for each in stretches_of(beam) {
    cm = F64(each.to) - 0.25
    expect is_close(
      evaluate(shear(each, notation), cm / 100.0),
      model.shear(beam, cm) / 1e3,
      within,
    )
    expect is_close(
      evaluate(moment(each, notation), cm / 100.0),
      model.moment(beam, cm) / 1e5,
      within,
    )
  }
}
