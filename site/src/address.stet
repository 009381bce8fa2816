// The address holds the beam, so that a reload keeps it and a link shares it.
import browser
import router
import widgets/toasts
import ./bench
import ./editing/examples
import ./editing/link
import ./statics/beam { Beam }

pub fn linked_beam() -> Beam? { link.decode(try router.query("beam")) }

task warn_of_a_damaged_link {
  if router.query("beam") is not none and linked_beam() is none {
    toasts.show("That link's beam couldn't be read, so here is another.", kind: :warning)
  }
}

task follow_the_beam {
  restart on bench.beam

  // Browsers limit how often an address may change, and a drag would pass that limit.
  await sleep(200ms)
  if bench.beam != (linked_beam() else examples.opening) {
    router.replace("?beam={link.encode(bench.beam)}")
  }
}

pub action copy_link() {
  skip if running

  here = "{window.location.origin}{window.location.pathname}"
  if await Clipboard.write("{here}?beam={link.encode(bench.beam)}") {
    toasts.show("A link to this beam has been copied.", kind: :success)
  } else {
    toasts.show("This browser wouldn't copy it, but the address bar has the link.", kind: :warning)
  }
}
