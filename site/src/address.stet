// The address holds the beam, so that a reload keeps it and a link shares it.
import browser
import router
import widgets/toasts
import ./bench
import ./dragging
import ./editing/examples
import ./editing/link
import ./statics/beam { Beam }

pub fn linked_beam() -> Beam? { link.decode(try router.query("beam")) }

task warn_of_a_damaged_link {
  if router.query("beam") is not none and linked_beam() is none {
    toasts.show("That link's beam couldn't be read, so here is another.", kind: :warning)
  }
}

// Browsers limit how often an address may change, and a drag or a held key would pass that limit.
// So a drag is written when it ends, and a long run of changes when it pauses.
const pause = 200ms
const longest_run = 5

var changes_since_a_pause = 0

task follow_the_beam {
  run while dragging.held_part is none
  restart on bench.beam

  @changes_since_a_pause += 1
  if @changes_since_a_pause <= longest_run { write_beam() }
  await sleep(pause)
  @changes_since_a_pause = 0
  write_beam()
}

fn write_beam() {
  if bench.beam != (linked_beam() else examples.opening) {
    router.replace("?beam={link.encode(bench.beam)}")
  }
}

pub action copy_link() {
  skip if running

  here = "{window.location.origin}{window.location.pathname}"
  if await Clipboard.write("{here}?beam={link.encode(bench.beam)}") {
    toasts.show("A link to this beam has been copied.", kind: :success)
  } else {
    toasts.show("This browser wouldn't copy it, but the address bar has the link.", kind: :warning)
  }
}
