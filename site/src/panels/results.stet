// The answers that a student would underline.
import icons { Icon }
import page
import ../bench
import ../statics/beam { Support }
import ../statics/peak { Peak }
import ../statics/zone { Bend }
import ../words/notes
import ../words/numbers

var held_height: F64? = none

// Pressing a button enters the number that's being typed. If the results then grew or shrank, the
// button would move away before it was released.
pub action hold_height_through_a_press() {
  skip if running

  @held_height = page.rect("#results")?.height
  while @held_height is not none {
    _ = await Window.next_frame()
    if page.rect(":is(button, label, input):active") is none { @held_height = none }
  }
}

pub view Results() {
  <section
    id="results"
    class="panel results"
    aria-label="Results"
    style.height={if @held_height is some(height) { "{height}px" } else { "auto" }}
  >
    <GreatestMoment/>
    <Reactions/>
    <Turns/>
  </section>
}

view GreatestMoment() {
  <div id="greatest">
    <h2>"Greatest moment"</h2>
    if bench.analysis.peaks.first() is some(first) {
      <p class="headline">
        {numbers.moment_from_trillionths(first.moment.abs())}<small>" kN·m"</small>
      </p>
    } else {
      <p class="muted">"Nothing bends this beam yet."</p>
    }
    for i, peak in bench.analysis.peaks key i {
      <p><BendWord bend={Bend.under(peak.moment)}/>" {whereabouts(peak)}"</p>
    }
  </div>
}

fn whereabouts(peak: Peak) -> Text {
  place = numbers.places(peak.from, peak.to)
  side = peak.side(bench.analysis.stretches) else return "at {place}"
  "just {side.name} of {place}"
}

view Reactions() {
  <div id="reactions">
    if bench.beam.has_wall() { <AtTheWall/> } else { <AtBothSupports/> }
    <Notes/>
  </div>
}

view AtBothSupports() {
  <h2>"Reactions"</h2>
  <dl>
    for support in [Support.a, :b] { <Force title={support.label} support={support}/> }
  </dl>
}

view AtTheWall() {
  moment = bench.analysis.reactions.moment()

  <h2>"Reactions"<small>" at the wall"</small></h2>
  <dl class="of-wall">
    <Force title="Force" support={:wall}/>
    <div>
      <dt>"Moment"</dt>
      <dd>
        {numbers.moment_from_newton_cm(moment.abs())}
        <small>" kN·m{numbers.way_of_turning(moment.numerator)}"</small>
      </dd>
    </div>
  </dl>
}

view Force(title: Str, support: Support) {
  reactions = bench.analysis.reactions
  force = reactions.at(support)

  <div class.pulls={reactions.pulls_down(support)} class.is-light={reactions.is_light(support)}>
    <dt>{title}</dt>
    <dd>
      {numbers.force_from_newtons(force.abs())}
      <small>
        " kN"
        if reactions.pulls_down(support) { " down" } else if force.numerator > 0 { " up" }
      </small>
    </dd>
  </div>
}

view Notes() {
  <div role="status">
    for note in notes.about(bench.analysis) key note.text {
      match note.kind {
        :all_well => <p class="alert success"><Icon name={icons.check}/>{note.text}</p>
        :pulls_down => <p class="alert danger"><Icon name={icons.triangle_alert}/>{note.text}</p>
        :light => <p class="alert warning"><Icon name={icons.feather}/>{note.text}</p>
      }
    }
  </div>
}

view Turns() {
  <div id="turns">
    <h2>"Where the bend turns"<small>" (contraflexure)"</small></h2>
    if bench.analysis.turns.is_empty() { <p class="muted">"Nowhere on this beam."</p> }
    for i, turn in bench.analysis.turns key i {
      <p>
        <BendWord bend={if turn.becomes == :sagging { :arching } else { :sagging }}/>
        " to "
        <BendWord bend={turn.becomes}/>
        " at {numbers.places(turn.start(), turn.end())}"
      </p>
    }
  </div>
}

view BendWord(bend: Bend) { <b class="bend-{bend.name}">{bend.name}</b> }
