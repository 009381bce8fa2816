import ../statics/beam { Position }
import ../statics/samples { AnyBeam }
import ./examples

// Each part's name and place, read straight from the beam.
fn places_on(beam: Beam) -> List<(Text, Int)> {
  var found: List<(Text, Int)> = match beam.holding {
    :pin_and_roller => [("Support A", beam.a), ("Support B", beam.b)]
    :wall_at_left => [("the wall", 0)]
    :wall_at_right => [("the wall", beam.length)]
  }

  for i, load in beam.loads { found.push(("Load {i + 1}", load.at)) }
  for i, couple in beam.couples { found.push(("Couple {i + 1}", couple.at)) }
  for i, corner in beam.corners { found.push(("Corner {i + 1}", corner.at)) }
  found
}

// "Corner 10" doesn't name Corner 1.
fn names(remark: Str, name: Str) -> Bool {
  [" ", ",", "."].any(after => remark.contains("{name}{after}"))
}

test "a length's warning names just the parts that moved, and any length that wasn't typed" (
  sample: AnyBeam,
  cm: Position,
  is_too_fine: Bool,
) {
  before = sample.beam()
  typed = "{cm / 100}.{(cm % 100).zero_pad(2)}{if is_too_fine { "4" } else { "" }}"
  outcome = Entry.length.enter(before, typed)
  remark = outcome.remark else ""
  after = places_on(outcome.beam)
  for i, (name, at) in places_on(before) { expect names(remark, name) == (after[i].1 != at) }
  expect not remark.contains(if before.has_wall() { "Support" } else { "wall" })

  is_as_typed = cm >= 100 and not is_too_fine
  is_unmoved = after == places_on(before)
  expect remark.contains("Beam length is") == not is_as_typed
  expect remark.contains("Undo puts") == not is_unmoved
  expect outcome.offers_undo == not is_unmoved
  expect (outcome.remark is none) == (is_as_typed and is_unmoved)
}

test "a full beam's warning names all twenty-two of its parts" {
  full = Beam {
    length: 2000,
    a: 1000,
    b: 2000,
    loads: List.filled(6, examples.load(1500, 1)),
    corners: List.filled(10, examples.corner(1500, 1)),
    couples: List.filled(4, examples.couple(1500, 1)),
  }

  remark = Entry.length.enter(full, "1").remark else ""
  expect places_on(full).count(((name, _)) => names(remark, name)) == 22
}
