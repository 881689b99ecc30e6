// A batch's totals beside those of the batches before it. Later ones are left out, so a report
// reads the same whenever it's opened.
import ../../src/batches { Batch }
import ./bars { AnswerCards, Bar }
import ./cards { Card, CardGrid, CardTitle }
import ./charts { Change, ReasonChart, ReturnChart }
import ./figures { Answer, Share }

const most_charted = 6

pub view Report(batch: Batch, released: [Batch]) {
  live earlier = released.filter(it => it.number < batch.number).map(it => it.totals)
  live charted = released.filter(it => batch.number - most_charted < it.number <= batch.number)
  live would_return = Answer.would_return(:yes).share_in(batch.totals)

  <dl class="stats">
    <div><dt>"Replies"</dt><dd>"{batch.totals.replies}"</dd></div>
    <div>
      <dt>"Would return"</dt>
      <dd>"{@would_return.percent()}%"</dd>
      <dd>
        <Change share={@would_return} before={Answer.would_return(:yes).share_in_all(@earlier)}/>
      </dd>
    </div>
    <div class="top-reason"><dt>"Top reason"</dt><dd>{figures.top_reason(batch.totals)}</dd></div>
  </dl>
  <section>
    <hgroup>
      <h2>"Reasons for leaving"</h2>
      <p>
        "People can choose several. Each column is a batch."
        if not @earlier.is_empty() { " Changes are from all the earlier batches together." }
      </p>
    </hgroup>
    <CardGrid>
      for reason in figures.ranked_reasons(batch.totals) {
        <ReasonChart reason={reason} batch={batch} charted={@charted} earlier={@earlier}/>
      }
    </CardGrid>
  </section>
  <section>
    <h2>"Would they work here again?"</h2>
    <ReturnChart batch={batch} charted={@charted}/>
  </section>
  <section class="parts"><Parts batch={batch}/></section>
}

view Parts(batch: Batch) {
  live is_split = batch.parts.any(it => it.department is not none)

  <hgroup>
    <h2>"By department"</h2>
    if @is_split {
      <p>
        "A department is only shown if no small group is left over. Percentages for an answer are of each part's own replies."
      </p>
    } else {
      <p>"No department could be shown separately in this batch."</p>
    }
  </hgroup>
  if @is_split {
    <Card class="sizes">
      <figcaption><CardTitle title="Replies"/></figcaption>
      for part in batch.parts key part.name {
        <Bar
          label={part.name}
          share={Share { count: part.totals.replies, whole: batch.totals.replies }}
        />
      }
    </Card>
    <AnswerCards ranked_by={batch.totals}>
      view chart(answer) {
        for part in batch.parts key part.name {
          <Bar label={part.name} share={answer.share_in(part.totals)}/>
        }
      }
    </AnswerCards>
  }
}
