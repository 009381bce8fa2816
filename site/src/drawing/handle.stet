// Makes a piece of the picture into a part that lights up under the pointer, and takes the keys.
import ../bench
import ../dragging
import ../editing/changes
import ../editing/parts { Part, moved, position_step, resized }
import ../statics/beam { Beam }
import ../words/numbers
import ./pointing
import ./targets { Target }

pub view Handle(part: Part, children: view()) {
  if not part.is_on(bench.beam) { return }

  (least, most) = part.room(bench.beam)

  <g
    class="handle"
    class.held={dragging.held_part == part}
    class.hovered={pointing.hovered == Target.part(part)}
    tabindex="0"
    role="slider"
    aria-label={part.title()}
    aria-valuemin={least}
    aria-valuemax={most}
    aria-valuenow={part.position(bench.beam)}
    aria-valuetext={description(part, bench.beam)}
    on.keydown={
      changed = after_key(bench.beam, part, event) else return
      event.prevent_default()
      bench.change(changed)
    }
  >
    children()
  </g>
}

fn after_key(beam: Beam, part: Part, press: KeyEvent) -> Beam? {
  if press.ctrl or press.meta or press.alt or not part.is_on(beam) { return none }
  steps = if press.shift { 10 } else { 1 }
  (along, more) = (steps * position_step, steps * part.amount_step())
  match press.key {
    "ArrowLeft" => moved(beam, part, part.position(beam) - along)
    "ArrowRight" => moved(beam, part, part.position(beam) + along)
    "ArrowUp" => resized(beam, part, (try part.amount(beam)) + more)
    "ArrowDown" => resized(beam, part, (try part.amount(beam)) - more)
    "Home" => moved(beam, part, 0)
    "End" => moved(beam, part, beam.length)
    "Delete" | "Backspace" if not press.repeat => changes.without(beam, part)
    else => none
  }
}

fn description(part: Part, beam: Beam) -> Text {
  place = "{numbers.meters(part.position(beam))} m"
  amount = part.amount(beam) else return place
  if part is :corner(_) { return "{numbers.intensity(amount)} kN/m at {place}" }
  if part is :couple(_) {
    moment = numbers.moment_from_newton_meters(amount.abs())
    return "{moment} kN·m{numbers.way_of_turning(amount)} at {place}"
  }

  force = numbers.force_from_whole_newtons(amount.abs())
  "{force} kN {if amount < 0 { "up" } else { "down" }} at {place}"
}
