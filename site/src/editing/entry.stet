// The numbers that can be typed in, and what typing one does.
import ../statics/beam { Beam }
import ../words/numbers
import ./changes { Outcome, with_length }
import ./parts { Part, displaced, is_displaced, moved, resized }

pub type Entry = length | position(Part) | amount(Part)

table Measure | unit: Str | places: Int {
  force       | "kN"      | 3
  moment      | "kN·m"    | 3
  intensity   | "kN/m"    | 1
}

fn measure_of(part: Part) -> Measure {
  match part {
    :load(_) => :force
    :couple(_) => :moment
    else => :intensity
  }
}

pub fn Entry.label(self) -> Text {
  match self {
    :length => "Beam length"
    :position(part) => "{part.title()} position"
    :amount(part) => "{part.title()} {measure_of(part).name}"
  }
}

pub fn Entry.unit(self) -> Text {
  :amount(part) = self else return "m"
  measure_of(part).unit
}

// How many decimal places of that unit the beam keeps.
fn Entry.places(self) -> Int {
  :amount(part) = self else return 2
  measure_of(part).places
}

pub fn Entry.written(self, beam: Beam) -> Text {
  count = match self {
    :length => Int(beam.length)
    :position(part) => part.position(beam)
    :amount(part) => part.amount(beam) else panic("only loads, couples and corners have an amount")
  }

  numbers.decimal(count, @places())
}

// There's a remark whenever the beam didn't get just the number that was typed, or a length moved
// any of its parts.
pub fn Entry.enter(self, beam: Beam, typed: Str) -> Outcome {
  claim every part: Part {
    if self == :length and is_displaced(part, beam, result.beam) {
      result.remark is some(remark) and remark.contains(part.title())
    }
  }

  number = read_number(typed)
    else return Outcome { beam, remark: "{@label()} needs a number, such as 2.5." }
  count = (number * F64(Int(10).pow(@places()))).round().to_int_clamped(-1_000_000, 1_000_000)
  changed = match self {
    :length => with_length(beam, count)
    :position(part) => moved(beam, part, count)
    :amount(part) => resized(beam, part, count)
  }

  kept = @written(changed)
  var sentences = List<Text>()
  if read_number(kept) != number {
    sentences.push("{@label()} is {kept} {@unit()}, which is as near as it can go.")
  }

  moves = if self == :length { report(beam, changed) } else { none }
  if moves is some(sentence) { sentences.push(sentence) }
  Outcome {
    beam: changed,
    remark: if sentences.is_empty() { none } else { sentences.join(" ") },
    offers_undo: moves is not none,
  }
}

fn report(before: Beam, after: Beam) -> Text? {
  claim every part: Part {
    if is_displaced(part, before, after) { result is some(text) and text.contains(part.title()) }
  }

  change = if after.length < before.length { "Shortening" } else { "Lengthening" }
  titles = displaced(before, after).map(part => part.title())
  last = try titles.last()
  if titles.size == 1 { return "{change} the beam moved {last}. Undo puts it back." }

  others = titles[..titles.size - 1].join(", ")
  "{change} the beam moved {others} and {last}. Undo puts them back."
}

// The page writes a true minus sign, and many people type a decimal comma.
fn read_number(typed: Str) -> F64? {
  number = try typed.trim().replace("−", "-").replace(",", ".").to_float()
  if number.is_finite() { number } else { none }
}
