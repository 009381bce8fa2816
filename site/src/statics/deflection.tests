import ../editing/examples { corner, couple, load }
import ./samples { is_close }
import ./stretch { stretches_of }

fn rise(beam: Beam, meters: Int) -> F64 {
  Deflection.of(beam, stretches_of(beam)).rise_at(meters * 1_000_000)
}

test "an even load sinks the middle by 5wL⁴/384" {
  beam = Beam { length: 400, a: 0, b: 400, corners: [corner(0, 3), corner(400, 3)] }
  expect is_close(rise(beam, 2), -10.0)
}

test "a loaded tip sinks by Pa²(L + a)/3, and the supports stay put" {
  beam = Beam { length: 700, a: 100, b: 500, loads: [load(700, 3)] }
  expect is_close(rise(beam, 7), -24.0)
  expect is_close(rise(beam, 1), 0.0) and is_close(rise(beam, 5), 0.0)
  expect is_close(rise(beam, 3), 6.0)
}

test "a cantilever's tip sinks by PL³/3, with the wall at either end" {
  left = Beam { length: 300, holding: :wall_at_left, a: 0, b: 300, loads: [load(300, 2)] }
  right = Beam { ..left, holding: :wall_at_right, loads: [load(0, 2)] }
  for meters, sunk in [0.0, 8.0 / 3.0, 28.0 / 3.0, 18.0] {
    expect is_close(rise(left, meters), -sunk, within: 2e-3)
    expect is_close(rise(right, 3 - meters), -sunk, within: 2e-3)
  }
}

test "a couple bends only what's between it and the wall" {
  beam = Beam { length: 400, holding: :wall_at_right, a: 0, b: 400, couples: [couple(200, 3)] }
  expect is_close(rise(beam, 4), 0.0) and is_close(rise(beam, 3), -1.5)
  expect is_close(rise(beam, 2), -6.0) and is_close(rise(beam, 0), -18.0)
}
