import ../statics/samples { AnyBeam }

test "a link reads back as the same beam" (sample: AnyBeam) {
  expect decode(encode(sample.beam())) == sample.beam()
}

test "a link that's damaged, or whose beam couldn't stand, is refused" {
  damaged = ["", "800.0.600", "800.0xx", "800.0.600x800x", "800.0.600xq.1x"]
  impossible = [
    "800.600.600xx", "800.0.900xx", "800.0.600x900.1x", "800.0.600xx0.5", "800.0.600xx9.5.0.5",
    "800.0.600xx0.5.9.-5",
  ]
  for text in damaged { expect decode(text) is none }
  for text in impossible { expect decode(text) is none }
}

test "only a beam with couples has a fourth list" {
  expect encode(Beam { length: 600, a: 0, b: 500 }) == "600.0.500xx"
  couples: List<Couple> = [Couple { at: 200, torque: -12_000 }]
  expect encode(Beam { length: 600, a: 0, b: 500, couples }) == "600.0.500xxx200.-12000"
}

test "couples that are damaged or beyond the limits are refused" {
  couples = each("", "1", "1.1x", "1.1x1.1", "601.1", "1.500001", "1.1.1.1.1.1.1.1.1.1")
  expect decode("600.0.600xxx{couples}") is none
}

test "a wall stands in place of the supports" {
  beam = Beam { length: 300, holding: :wall_at_left, a: 0, b: 300 }
  expect encode(beam) == "300.Lxx" and encode(Beam { ..beam, holding: :wall_at_right }) == "300.Rxx"
  for frame in ["L", "300.L.300", "300.0.R", "300.W", "99.L", "300.0.200.300"] {
    expect decode("{frame}xx") is none
  }
}
