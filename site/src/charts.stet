// Charts of a batch beside earlier ones. Every bar runs from 0 to 100% of its own batch.
import icons { Icon }
import locale
import ../../share/questions { Reason, WouldReturn }
import ../../share/totals { Totals }
import ../../src/batches { Batch }
import ./figures { percent }
import ./reply_form { icon_for }

// `charted` has the batches to draw, which end with `batch`. `earlier` has all those before it.
pub view ReasonChart(reason: Reason, batch: Batch, charted: [Batch], earlier: [Totals]) {
  live count = batch.totals.chose(reason)
  live share = percent(@count, batch.totals.replies)

  <figure class="card reason" data-reason={reason.name} class.unchosen={@count == 0}>
    <figcaption>
      <h3><Icon name={icon_for(reason)}/>{reason.label}</h3>
      <p><strong>"{@share}%"</strong> " {@count} of {batch.totals.replies}"</p>
      <Change share={@share} before={figures.overall_percent(earlier, it => it.chose(reason))}/>
    </figcaption>
    <div class="plot">
      for other in charted {
        <Column reason={reason} batch={other} is_current={other.number == batch.number}/>
      }
    </div>
  </figure>
}

view Column(reason: Reason, batch: Batch, is_current: Bool) {
  count = batch.totals.chose(reason)
  share = percent(count, batch.totals.replies)
  words = "Batch {batch.number}: {count} of {batch.totals.replies} ({share}%)"

  <div class="column" class.current={is_current} role="img" aria-label={words} data-tip={words}>
    <div class="track"><div class="bar" style.height="{share}%"></div></div>
    "{batch.number}"
  </div>
}

pub view Change(share: Int, before: Int?) {
  if before is some(earlier_share) {
    <small class="muted">
      "{figures.change_text(share - earlier_share)} from {earlier_share}%"
    </small>
  }
}

pub view ReturnChart(batch: Batch, charted: [Batch]) {
  <div class="card stack returns">
    for other in charted.reversed() {
      <div class="return-row" class.current={other.number == batch.number}>
        <p>"Batch {other.number} " <small>{locale.date(other.released_on)}</small></p>
        <SplitBar totals={other.totals}/>
      </div>
    }
    <p class="row legend">
      for answer in WouldReturn.all { <span><i class={answer.name}></i>{answer.label}</span> }
    </p>
  </div>
}

view SplitBar(totals: Totals) {
  <div class="split-bar">
    for answer in WouldReturn.all if totals.said(answer) > 0 {
      count = totals.said(answer)
      share = percent(count, totals.replies)
      words = "{answer.label}: {count} of {totals.replies} ({share}%)"
      <span
        class={answer.name}
        style.width="{share}%"
        role="img"
        aria-label={words}
        data-tip={words}
      >
        "{count}"
      </span>
    }
  </div>
}
