// How many replies are ready, and the button that releases them.
import calls { Seen }
import icons { Icon }
import widgets/dialog
import widgets/toasts
import ../../src/batches { NextBatch }

// The heading has the exact count, so a large batch needn't draw every envelope.
const most_envelopes = 50

pub view NextBatchCard(next: NextBatch) {
  live staying = next.ready - next.going

  fn release() {
    // allow(unchecked-edit): the count changes as they watch, so the question repeats it.
    seen = Seen.of(next)
    leaving = if @staying > 0 { ", while {@staying.with_noun("stays", "stay")} behind" } else { "" }
    question = "Release {next.going} replies as batch {next.number}{leaving}?"
    detail = "You'll see only their totals. This can't be undone, and their authors can no longer withdraw."
    if await dialog.confirm(question, detail, accept: "Release") {
      number = await Server.batches.release(seen)
      toasts.show("Batch {number} has been released.", kind: :success)
    }
  }

  <div class="next-batch">
    <div class="stack">
      <h2 aria-live="polite">"{next.ready.with_noun("reply is", "replies are")} ready"</h2>
      <div class="envelopes" aria-hidden="true">
        for place in 0..min(next.ready + next.missing, most_envelopes) {
          <span class.filled={place < next.ready} class.staying={0 < next.going <= place}>
            <Icon name={icons.mail}/>
          </span>
        }
      </div>
      <p>{outlook(next)}</p>
      if next.needed > next.minimum {
        <p>
          "The minimum is now {next.minimum}, but it was {next.needed} when someone here replied."
        </p>
      }
      <p>"A larger batch can show more departments."</p>
    </div>
    <button class="primary" disabled={next.missing > 0} on.click={await release()}>
      <Icon name={if next.missing > 0 { icons.lock } else { icons.lock_open }}/>
      "Release batch {next.number}"
    </button>
  </div>
}

fn outlook(next: NextBatch) -> Text {
  if next.missing > 0 {
    shortfall = if next.needed > next.minimum {
      "A batch needs {next.missing.with_noun("more reply", "more replies")}."
    } else {
      "This batch needs {next.needed}, so it's {next.missing} short."
    }

    "{shortfall} A reply is ready from the date that its author chose."
  } else if next.going < next.ready {
    "If you release now, {next.going} would go and {next.ready - next.going} would stay. You can also wait: a batch of {next.needed} would take them all."
  } else {
    "That's enough, since this batch needs {next.needed}. You can also wait: a larger batch hides each person better."
  }
}
