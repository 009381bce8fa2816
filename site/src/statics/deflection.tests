import ../editing/examples { corner, load }
import ./samples { is_close }
import ./stretch { stretches_of }

fn rise(beam: Beam, meters: Int) -> F64 {
  Deflection.of(beam, stretches_of(beam)).rise_at(meters * 1_000_000)
}

test "an even load sinks the middle by 5wL⁴/384" {
  beam = Beam { length: 400, a: 0, b: 400, corners: [corner(0, 3), corner(400, 3)] }
  expect is_close(rise(beam, 2), -10.0)
}

test "a loaded tip sinks by Pa²(L + a)/3, and the supports stay put" {
  beam = Beam { length: 700, a: 100, b: 500, loads: [load(700, 3)] }
  expect is_close(rise(beam, 7), -24.0)
  expect is_close(rise(beam, 1), 0.0) and is_close(rise(beam, 5), 0.0)
  expect is_close(rise(beam, 3), 6.0)
}
