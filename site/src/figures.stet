// The figures that the charts work out from totals. Batches differ in size, so they're compared by
// percentages.
import ../../share/questions { Reason, WouldReturn }
import ../../share/totals { Totals }

// So many replies, out of a whole.
pub data Share { count: Int, whole: Int }

// Rounds to the nearest whole number.
pub fn Share.percent(self) -> Int {
  if @whole == 0 { 0 } else { (200 * @count + @whole) / (2 * @whole) }
}

pub fn Share.fraction(self) -> Text { "{@count} of {@whole}" }
pub fn Share.in_full(self) -> Text { "{@fraction()} ({@percent()}%)" }

// Anything that a chart can count.
pub type Answer = reason(Reason) | would_return(WouldReturn)

pub fn Answer.share_in(self, totals: Totals) -> Share {
  count = match self {
    :reason(reason) => totals.chose(reason)
    :would_return(answer) => totals.said(answer)
  }

  Share { count, whole: totals.replies }
}

// Goes by all these batches' replies, so that a large batch weighs more than a small one. It's none
// if there are no batches.
pub fn Answer.share_in_all(self, batches: [Totals]) -> Share? {
  if batches.is_empty() { return none }
  Share { count: batches.sum(it => @share_in(it).count), whole: batches.sum(it => it.replies) }
}

// Gives every reason, with the most chosen first.
pub fn ranked_reasons(totals: Totals) -> List<Reason> {
  Reason.all.sorted_by(reason => -totals.chose(reason))
}

// Names the most chosen reason, or those that tie.
pub fn top_reason(totals: Totals) -> Text {
  most = Reason.all.map(reason => totals.chose(reason)).max()
  top = Reason.all.filter(reason => totals.chose(reason) == most)
  match top {
    [only] => "{only.label}"
    [first, second] => "{first.label}, {second.label}"
    else => "{top.size} reasons tie"
  }
}

pub fn change_text(points: Int) -> Text {
  if points == 0 { return "No change" }
  "{if points > 0 { "Up" } else { "Down" }} {points.abs().with_noun("point", "points")}"
}
