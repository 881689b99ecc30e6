// Charts of a batch beside earlier ones. Every bar runs from 0 to 100% of its own batch.
import locale
import ../../share/questions { Reason, WouldReturn }
import ../../share/totals { Totals }
import ../../src/batches { Batch }
import ./cards { Card, CardTitle }
import ./figures { Answer, Share }
import ./reason_icons { icon_for }

// `charted` has the batches to draw, which end with `batch`. `earlier` has all those before it.
pub view ReasonChart(reason: Reason, batch: Batch, charted: [Batch], earlier: [Totals]) {
  live answer = Answer.reason(reason)
  live share = @answer.share_in(batch.totals)

  <Card class="reason" data-reason={reason.name} class.unchosen={@share.count == 0}>
    <figcaption>
      <CardTitle title={reason.label} icon={icon_for(reason)}/>
      <p><strong>"{@share.percent()}%"</strong> " {@share.fraction()}"</p>
      <Change share={@share} before={@answer.share_in_all(earlier)}/>
    </figcaption>
    <div class="plot">
      for other in charted {
        <Column answer={@answer} batch={other} is_current={other.number == batch.number}/>
      }
    </div>
  </Card>
}

view Column(answer: Answer, batch: Batch, is_current: Bool) {
  share = answer.share_in(batch.totals)
  words = "Batch {batch.number}: {share.in_full()}"

  <div class="column" class.current={is_current} role="img" aria-label={words} data-tip={words}>
    <div class="track"><div class="bar" style.height="{share.percent()}%"></div></div>
    "{batch.number}"
  </div>
}

pub view Change(share: Share, before: Share?) {
  if before is some(earlier) {
    <small class="muted">
      "{figures.change_text(share.percent() - earlier.percent())} from {earlier.percent()}%"
    </small>
  }
}

pub view ReturnChart(batch: Batch, charted: [Batch]) {
  <div class="card stack returns">
    for other in charted.reversed() {
      <div class="return-row" class.current={other.number == batch.number}>
        <p>"Batch {other.number} " <small>{locale.date(other.released_on)}</small></p>
        <SplitBar totals={other.totals}/>
      </div>
    }
    <p class="row legend">
      for answer in WouldReturn.all { <span><i class={answer.name}></i>{answer.label}</span> }
    </p>
  </div>
}

view SplitBar(totals: Totals) {
  <div class="split-bar">
    for answer in WouldReturn.all {
      share = Answer.would_return(answer).share_in(totals)
      if share.count == 0 { continue }
      words = "{answer.label}: {share.in_full()}"
      <span
        class={answer.name}
        style.width="{share.percent()}%"
        role="img"
        aria-label={words}
        data-tip={words}
      >
        "{share.count}"
      </span>
    }
  </div>
}
