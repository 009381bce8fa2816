// The warnings about a change. One that offers Undo goes as soon as its change is undone.
import widgets/toasts
import ./editing/changes { Outcome }

// `step` is the number of the change that it's about.
data Offer { key step: Int, text: Text }

var offers: List<Offer> = []

// A long list of parts takes longer to read.
fn reading_time(text: Str) -> Duration { max(5s, 50ms * text.size) }

pub fn give(outcome: Outcome, step: Int) {
  text = outcome.remark else return
  if outcome.offers_undo {
    @offers.push(Offer { step, text })
  } else {
    toasts.show(text, kind: :warning, duration: reading_time(text))
  }
}

pub fn withdraw_after(step: Int) { @offers.retain(offer => offer.step <= step) }

pub view Offers() {
  for offer in @offers { <Showing offer={offer}/> }
}

// Only a toast that has a button can be taken away, which is done by stopping the task that waits
// for it. These need no button, so theirs is blank, and the style sheet hides it.
view Showing(offer: Offer) {
  task show {
    _ = await toasts.show_with_button(
      offer.text,
      "",
      kind: :warning,
      duration: reading_time(offer.text),
    )
    @offers.retain(other => other.step != offer.step)
  }
}
