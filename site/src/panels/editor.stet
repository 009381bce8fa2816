// Fields for copying a problem from a book, and buttons to add and remove loads.
import icons { Icon }
import ../bench
import ../commands
import ../editing/changes
import ../editing/entry { Entry }
import ../editing/parts { Part }
import ../statics/beam { Holding, max_corners, max_couples, max_loads }
import ./results

pub view Editor() {
  beam = bench.beam

  <section class="panel editor" aria-label="Exact values">
    <div class="segmented" role="group" aria-label="What holds the beam">
      for holding in Holding.all {
        <button
          class="small"
          aria-pressed={beam.holding == holding}
          on.click={bench.change(changes.held_by(bench.beam, holding))}
        >
          {holding.title}
        </button>
      }
    </div>
    <div class="frame">
      <label>"Length"<Field entry={:length}/></label>
      for support in beam.supports() {
        if support == :wall { continue }
        <label>"Support {support.label}"<Field entry={:position(:support(support))}/></label>
      }
    </div>
    <Group
      title="Point loads"
      hint="minus is up"
      parts={List.filled_by(beam.loads.size, i => Part.load(i))}
      most={max_loads}
      add_label="Add a point load"
      on.add={bench.change(changes.with_load(bench.beam))}
    />
    <Group
      title="Spread load"
      parts={List.filled_by(beam.corners.size, i => Part.corner(i))}
      most={max_corners}
      if_empty="There isn't one."
      add_label={if beam.corners.is_empty() { "Add a spread load" } else { "Add a corner" }}
      on.add={bench.apply(changes.with_more_outline(bench.beam))}
    />
    <Group
      title="Couples"
      hint="plus is counterclockwise"
      parts={List.filled_by(beam.couples.size, i => Part.couple(i))}
      most={max_couples}
      add_label="Add a couple"
      on.add={bench.change(changes.with_couple(bench.beam))}
    />
  </section>
}

// The parts of one kind. It takes the focus when the row that had it is removed.
view Group(
  title: Str,
  parts: List<Part>,
  most: Int,
  add_label: Str,
  hint: Str? = none,
  if_empty: Str = "There are none.",
  on.add,
) {
  <div class="group" tabindex="-1">
    <header>
      <h2>
        {title} if hint is some(words) { <small>" ({words})"</small> }
      </h2>
      <button
        class="small"
        aria-label={add_label}
        disabled={parts.size == most}
        on.click={on.add()}
      >
        <Icon name={icons.plus}/>"Add"
      </button>
    </header>
    for part in parts key part { <PartRow part={part}/> }
    if parts.is_empty() { <p class="muted">{if_empty}</p> }
  </div>
}

view PartRow(part: Part) {
  <div class="part">
    <span class="muted">{part.title()}</span>
    <Field entry={:amount(part)}/>
    <Field entry={:position(part)}/>
    <button
      class="ghost icon small"
      aria-label="Remove {part.title()}"
      on.click={bench.change(changes.without(bench.beam, part))}
    >
      <Icon name={icons.x}/>
    </button>
  </div>
}

view Field(entry: Entry) {
  fn enter(typed: Str) {
    results.hold_height_through_a_press()
    bench.apply(entry.enter(bench.beam, typed))
  }

  // Once a number is entered, undoing is the page's job. The browser would change only the text.
  fn press(key: KeyEvent, shown: Str) {
    if shown == entry.written(bench.beam) {
      commands.press(KeyEvent { ..key, in_text_field: false })
    }
  }

  // A phone's keypad for decimals has no minus sign.
  keypad = if entry is :amount(:load(_) | :couple(_)) { "text" } else { "decimal" }

  <span class="input">
    <input
      aria-label={entry.label()}
      inputmode={keypad}
      autocomplete="off"
      value={entry.written(bench.beam)}
      on.change={enter(value)}
      on.keydown={press(event, value)}
    />
    <small>{entry.unit()}</small>
  </span>
}
