// Charts with a labeled bar on each line, which stay readable however many there are, and on a
// phone. Every bar runs from 0 to 100% of its own replies.
import icons { Icon }
import ../../share/questions { WouldReturn }
import ../../share/totals { Totals }
import ./figures { Answer, Share }
import ./reply_form { icon_for }

// Draws a card for every answer, with the reasons in the order of `ranked_by`.
pub view AnswerCards(ranked_by: Totals, chart: view(Answer)) {
  <div class="cards">
    for reason in figures.ranked_reasons(ranked_by) {
      <figure class="card" data-answer={reason.name}>
        <figcaption><h3><Icon name={icon_for(reason)}/>{reason.label}</h3></figcaption>
        chart(:reason(reason))
      </figure>
    }
    for answer in WouldReturn.all {
      <figure class="card" data-answer={answer.name}>
        <figcaption><h3><Icon name={icons.undo_2}/>"Would return: {answer.label}"</h3></figcaption>
        chart(:would_return(answer))
      </figure>
    }
  </div>
}

pub view Bar(label: Str, share: Share) {
  <div class="line" class.unchosen={share.count == 0}>
    <span class="label">{label}</span>
    <span class="figure"><b>" {share.percent()}%"</b> " {share.fraction()}"</span>
    <div class="track"><div class="fill" style.width="{share.percent()}%"></div></div>
  </div>
}

// This has no track, since an empty one would look like zero.
pub view NoBar(label: Str) {
  <div class="line unchosen">
    <span class="label">{label}</span>
    <span class="figure">" Not shown separately"</span>
  </div>
}
