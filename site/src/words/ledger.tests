import ../statics/samples { AnyBeam }

test "the listed forces and their moments add up to exactly nothing" (sample: AnyBeam) {
  beam = sample.beam()
  expect lines(beam, Reactions.of(beam)).last()
    == Line { name: "Total", force: "0", at: "", moment: "0" }
}
