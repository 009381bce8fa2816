import ../statics/samples { AnyBeam }

test "a link reads back as the same beam" (sample: AnyBeam) {
  expect decode(encode(sample.beam())) == sample.beam()
}

test "a link that's damaged, or whose beam couldn't stand, is refused" {
  damaged = ["", "800.0.600", "800.0xx", "800.0.600x800x", "800.0.600xq.1x"]
  impossible = [
    "800.600.600xx", "800.0.900xx", "800.0.600x900.1x", "800.0.600xx0.5", "800.0.600xx9.5.0.5",
    "800.0.600xx0.5.9.-5",
  ]
  for text in damaged { expect decode(text) is none }
  for text in impossible { expect decode(text) is none }
}
