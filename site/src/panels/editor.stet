// Fields for copying a problem from a book, and buttons to add and remove loads.
import icons { Icon }
import ../bench
import ../commands
import ../editing/changes
import ../editing/entry { Entry }
import ../editing/parts { Part }
import ../statics/beam { Holding, max_corners, max_couples, max_loads }
import ./results

pub view Editor() {
  beam = bench.beam

  <section class="panel editor" aria-label="Exact values">
    <div class="segmented" role="group" aria-label="What holds the beam">
      for holding in Holding.all {
        <button
          class="small"
          aria-pressed={beam.holding == holding}
          on.click={bench.change(changes.held_by(bench.beam, holding))}
        >
          {holding.title}
        </button>
      }
    </div>
    <div class="frame">
      <label>"Length"<Field entry={:length}/></label>
      for support in beam.supports() {
        if support == :wall { continue }
        <label>"Support {support.label}"<Field entry={:position(:support(support))}/></label>
      }
    </div>
    <div class="group" tabindex="-1">
      <header>
        <h2>"Point loads"<small>" (minus is up)"</small></h2>
        <Add
          aria-label="Add a point load"
          disabled={beam.loads.size == max_loads}
          on.click={bench.change(changes.with_load(bench.beam))}
        />
      </header>
      for i in 0..beam.loads.size { <PartRow part={:load(i)}/> }
      if beam.loads.is_empty() { <p class="muted">"There are none."</p> }
    </div>
    <div class="group" tabindex="-1">
      <header>
        <h2>"Spread load"</h2>
        <Add
          aria-label={if beam.corners.is_empty() { "Add a spread load" } else { "Add a corner" }}
          disabled={beam.corners.size == max_corners}
          on.click={bench.apply(changes.with_more_outline(bench.beam))}
        />
      </header>
      for i in 0..beam.corners.size { <PartRow part={:corner(i)}/> }
      if beam.corners.is_empty() { <p class="muted">"There isn't one."</p> }
    </div>
    <div class="group" tabindex="-1">
      <header>
        <h2>"Couples"<small>" (plus is counterclockwise)"</small></h2>
        <Add
          aria-label="Add a couple"
          disabled={beam.couples.size == max_couples}
          on.click={bench.change(changes.with_couple(bench.beam))}
        />
      </header>
      for i in 0..beam.couples.size { <PartRow part={:couple(i)}/> }
      if beam.couples.is_empty() { <p class="muted">"There are none."</p> }
    </div>
  </section>
}

view Add(...button) {<button class="small" ...><Icon name={icons.plus}/>"Add"</button>}

view PartRow(part: Part) {
  <div class="part">
    <span class="muted">{part.title()}</span>
    <Field entry={:amount(part)}/>
    <Field entry={:position(part)}/>
    <button
      class="ghost icon small"
      aria-label="Remove {part.title()}"
      on.click={bench.change(changes.without(bench.beam, part))}
    >
      <Icon name={icons.x}/>
    </button>
  </div>
}

view Field(entry: Entry) {
  fn enter(typed: Str) {
    results.hold_height_through_a_press()
    bench.apply(entry.enter(bench.beam, typed))
  }

  // Once a number is entered, undoing is the page's job. The browser would change only the text.
  fn press(key: KeyEvent, shown: Str) {
    if shown == entry.written(bench.beam) {
      commands.press(KeyEvent { ..key, in_text_field: false })
    }
  }

  // A phone's keypad for decimals has no minus sign.
  keypad = if entry is :amount(:load(_) | :couple(_)) { "text" } else { "decimal" }

  <span class="input">
    <input
      aria-label={entry.label()}
      inputmode={keypad}
      autocomplete="off"
      value={entry.written(bench.beam)}
      on.change={enter(value)}
      on.keydown={press(event, value)}
    />
    <small>{entry.unit()}</small>
  </span>
}
