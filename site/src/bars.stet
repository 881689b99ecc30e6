// Charts with a labeled bar on each line, which stay readable however many there are, and on a
// phone. Every bar runs from 0 to 100% of its own replies.
import icons
import ../../share/questions { WouldReturn }
import ../../share/totals { Totals }
import ./cards { Card, CardGrid, CardTitle }
import ./figures { Answer, Share }
import ./reason_icons { icon_for }

// Draws a card for every answer, with the reasons in the order of `ranked_by`.
pub view AnswerCards(ranked_by: Totals, chart: view(Answer)) {
  <CardGrid>
    for reason in figures.ranked_reasons(ranked_by) {
      <Card data-answer={reason.name}>
        <figcaption><CardTitle title={reason.label} icon={icon_for(reason)}/></figcaption>
        chart(:reason(reason))
      </Card>
    }
    for answer in WouldReturn.all {
      <Card data-answer={answer.name}>
        <figcaption>
          <CardTitle title="Would return: {answer.label}" icon={icons.undo_2}/>
        </figcaption>
        chart(:would_return(answer))
      </Card>
    }
  </CardGrid>
}

pub view Bar(label: Str, share: Share) {
  <div class="line" class.unchosen={share.count == 0}>
    <span class="label">{label}</span>
    <span class="figure"><b>" {share.percent()}%"</b> " {share.fraction()}"</span>
    <div class="track"><div class="fill" style.width="{share.percent()}%"></div></div>
  </div>
}

// This has no track, since an empty one would look like zero.
pub view NoBar(label: Str) {
  <div class="line unchosen">
    <span class="label">{label}</span>
    <span class="figure">" Not shown separately"</span>
  </div>
}
