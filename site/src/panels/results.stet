// The answers that a student would underline.
import icons { Icon }
import page
import ../bench
import ../statics/fraction { Fraction }
import ../statics/peak { Peak }
import ../statics/zone { Bend }
import ../words/numbers

var held_height: F64? = none

// Pressing a button enters the number that's being typed. If the results then grew or shrank, the
// button would move away before it was released.
pub action hold_height_through_a_press() {
  skip if running

  @held_height = page.rect("#results")?.height
  while @held_height is not none {
    _ = await Window.next_frame()
    if page.rect(":is(button, label, input):active") is none { @held_height = none }
  }
}

pub view Results() {
  <section
    id="results"
    class="panel results"
    aria-label="Results"
    style.height={if @held_height is some(height) { "{height}px" } else { "auto" }}
  >
    <GreatestMoment/>
    <Reactions/>
    <Turns/>
  </section>
}

view GreatestMoment() {
  <div id="greatest">
    <h2>"Greatest moment"</h2>
    if bench.analysis.peaks.first() is some(first) {
      <p class="headline">
        {numbers.moment_from_trillionths(first.moment.abs())}<small>" kN·m"</small>
      </p>
    } else {
      <p class="muted">"Nothing bends this beam yet."</p>
    }
    for i, peak in bench.analysis.peaks key i {
      <p><BendWord bend={Bend.under(peak.moment)}/>" {whereabouts(peak)}"</p>
    }
  </div>
}

fn whereabouts(peak: Peak) -> Text {
  place = numbers.places(peak.from, peak.to)
  side = peak.side(bench.analysis.stretches) else return "at {place}"
  "just {side.name} of {place}"
}

view Reactions() {
  reactions = bench.analysis.reactions
  has_wall = bench.beam.has_wall()
  light = bench.beam.supports().first_where(support => reactions.is_light(support))

  <div id="reactions">
    <h2>
      "Reactions" if has_wall { <small>" at the wall"</small> }
    </h2>
    <dl class.of-wall={has_wall}>
      for support in bench.beam.supports() {
        force = reactions.at(support)
        <div class.pulls={reactions.pulls_down(support)} class.is-light={light == support}>
          <dt>
            {if has_wall { "Force" } else { support.label }}
          </dt>
          <dd>
            {numbers.force_from_newtons(force.abs())}
            <small>
              " kN"
              if reactions.pulls_down(support) { " down" } else if force.numerator > 0 { " up" }
            </small>
          </dd>
        </div>
      }
      if has_wall { <WallMoment moment={reactions.moment()}/> }
    </dl>
    <div role="status">
      if light is none and not bench.beam.supports().any(support => reactions.pulls_down(support)) {
        <p class="alert success">
          <Icon name={icons.check}/>
          if has_wall {
            "The wall doesn't have to pull down."
          } else {
            "Neither support has to pull down, so the beam can just rest on them."
          }
        </p>
      }
      for support in bench.beam.supports() {
        if reactions.pulls_down(support) {
          <p class="alert danger">
            <Icon name={icons.triangle_alert}/>
            if has_wall {
              "The wall has to pull down."
            } else {
              "Support {support.label} has to pull down. Unless it's anchored, the beam tips off it."
            }
          </p>
        }
      }
      if light is some(support) {
        amount = if reactions.at(support).numerator == 0 { "nothing" } else { "almost nothing" }
        <p class="alert warning">
          <Icon name={icons.feather}/>
          "Support {support.label} carries {amount}."
        </p>
      }
    </div>
  </div>
}

view WallMoment(moment: Fraction) {
  <div>
    <dt>"Moment"</dt>
    <dd>
      {numbers.moment_from_newton_cm(moment.abs())}
      <small>" kN·m{numbers.way_of_turning(moment.numerator)}"</small>
    </dd>
  </div>
}

view Turns() {
  <div id="turns">
    <h2>"Where the bend turns"<small>" (contraflexure)"</small></h2>
    if bench.analysis.turns.is_empty() { <p class="muted">"Nowhere on this beam."</p> }
    for i, turn in bench.analysis.turns key i {
      <p>
        <BendWord bend={if turn.becomes == :sagging { :arching } else { :sagging }}/>
        " to "
        <BendWord bend={turn.becomes}/>
        " at {numbers.places(turn.start(), turn.end())}"
      </p>
    }
  </div>
}

view BendWord(bend: Bend) { <b class="bend-{bend.name}">{bend.name}</b> }
