// Shows that a new corner is the best one, and that the load changes just when it's out of line.
part of changes

spec fn has_a_twin(corner: Corner, ramp: Ramp) -> Bool {
  if is_inside(corner, ramp) {
    is_exact(ramp, corner.at - ramp.left.at) and is_exact(ramp, ramp.right.at - corner.at)
  }
}

proof fn mirroring(corner: Corner, ramp: Ramp) { claim has_a_twin(corner, ramp) }

spec fn lines_up(corner: Corner, ramp: Ramp) -> Bool {
  (corner.intensity - ramp.left.intensity) * ramp.width()
    == (ramp.right.intensity - ramp.left.intensity) * (corner.at - ramp.left.at)
}

proof fn halves(ramp: Ramp, corner: Corner) {
  require ramp.left.at <= corner.at <= ramp.right.at
  claim lines_up(corner, ramp)
    == (agree(ramp, Ramp { ..ramp, right: corner }) and agree(ramp, Ramp { ..ramp, left: corner }))
}

proof fn splitting(before: Beam, after: Beam, ramp: Size, added: Corner) {
  require ramp < before.corners.size - 1
  require after.corners == before.corners[..ramp + 1] + [added] + before.corners[ramp + 1..]
  claim have_same_spread(before, after) == lines_up(added, before.ramps()[ramp])

  whole = before.ramps()[ramp]
  prove after.ramps()[ramp] == Ramp { ..whole, right: added }
  prove after.ramps()[ramp + 1] == Ramp { ..whole, left: added }
  halves(whole, added)
}
