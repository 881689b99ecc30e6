// How many replies are ready, and the button that releases them.
import calls { Seen }
import icons { Icon }
import widgets/dialog
import widgets/toasts
import ../../src/batches { NextBatch }

// The heading has the exact count, so a large batch needn't draw every envelope.
const most_envelopes = 50

pub view NextBatchCard(next: NextBatch) {
  live missing = next.needed - next.ready

  fn release() {
    // allow(unchecked-edit): the count changes as they watch, so the question repeats it.
    seen = Seen.of(next)
    question = "Release {next.ready} replies as batch {next.number}?"
    detail = "You'll see only their totals. This can't be undone, and their authors can no longer withdraw."
    if await dialog.confirm(question, detail, accept: "Release") {
      number = await Server.batches.release(seen)
      toasts.show("Batch {number} has been released.", kind: :success)
    }
  }

  <div class="next-batch">
    <div class="stack">
      <h2 aria-live="polite">"{next.ready.with_noun("reply is", "replies are")} ready"</h2>
      <div class="envelopes" aria-hidden="true">
        for place in 0..min(max(next.ready, next.needed), most_envelopes) {
          <span class.filled={place < next.ready}><Icon name={icons.mail}/></span>
        }
      </div>
      if @missing > 0 {
        <p>
          "This batch needs {next.needed}, so it's {@missing} short. A reply is ready from the date that its author chose."
        </p>
      } else {
        <p>
          "That's enough, since this batch needs {next.needed}. You can also wait: a larger batch hides each person better."
        </p>
      }
      if next.needed > next.minimum {
        <p>
          "The minimum is now {next.minimum}, but it was {next.needed} when someone here replied."
        </p>
      }
    </div>
    <button class="primary" disabled={@missing > 0} on.click={await release()}>
      <Icon name={if @missing > 0 { icons.lock } else { icons.lock_open }}/>
      "Release batch {next.number}"
    </button>
  </div>
}
