// A batch's totals beside those of the batches before it. Later ones are left out, so a report
// reads the same whenever it's opened.
import ../../src/batches { Batch }
import ./charts { Change, ReasonChart, ReturnChart }
import ./figures { percent }

const most_charted = 6

pub view Report(batch: Batch, released: [Batch]) {
  live earlier = released.filter(it => it.number < batch.number).map(it => it.totals)
  live charted = released.filter(it => batch.number - most_charted < it.number <= batch.number)
  live would_return = percent(batch.totals.said(:yes), batch.totals.replies)

  <dl class="stats">
    <div><dt>"Replies"</dt><dd>"{batch.totals.replies}"</dd></div>
    <div>
      <dt>"Would return"</dt>
      <dd>"{@would_return}%"</dd>
      <dd>
        <Change
          share={@would_return}
          before={figures.overall_percent(@earlier, it => it.said(:yes))}
        />
      </dd>
    </div>
    <div class="top-reason"><dt>"Top reason"</dt><dd>{figures.top_reason(batch.totals)}</dd></div>
  </dl>
  <section>
    <hgroup>
      <h2>"Reasons for leaving"</h2>
      <p>
        "People can choose several. Each column is a batch."
        if not @earlier.is_empty() { " Changes are from all the earlier batches together." }
      </p>
    </hgroup>
    <div class="reasons">
      for reason in figures.ranked_reasons(batch.totals) {
        <ReasonChart reason={reason} batch={batch} charted={@charted} earlier={@earlier}/>
      }
    </div>
  </section>
  <section>
    <h2>"Would they work here again?"</h2>
    <ReturnChart batch={batch} charted={@charted}/>
  </section>
}
