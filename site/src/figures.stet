// The figures that the charts work out from totals. Batches differ in size, so they're compared by
// percentages.
import ../../share/questions { Reason }
import ../../share/totals { Totals }

// Rounds to the nearest whole number.
pub fn percent(part: Int, whole: Int) -> Int {
  if whole == 0 { 0 } else { (200 * part + whole) / (2 * whole) }
}

// The percentage of all these batches' replies, so that a large batch weighs more than a small one.
// It's none if there are no batches.
pub fn overall_percent(batches: [Totals], count: fn(Totals) -> Int) -> Int? {
  if batches.is_empty() { return none }
  percent(batches.sum(count), batches.sum(totals => totals.replies))
}

// Gives every reason, with the most chosen first.
pub fn ranked_reasons(totals: Totals) -> List<Reason> {
  Reason.all.sorted_by(reason => -totals.chose(reason))
}

// Names the most chosen reason, or those that tie.
pub fn top_reason(totals: Totals) -> Text {
  most = Reason.all.map(reason => totals.chose(reason)).max()
  top = Reason.all.filter(reason => totals.chose(reason) == most)
  match top {
    [only] => "{only.label}"
    [first, second] => "{first.label}, {second.label}"
    else => "{top.size} reasons tie"
  }
}

pub fn change_text(points: Int) -> Text {
  if points == 0 { return "No change" }
  "{if points > 0 { "Up" } else { "Down" }} {points.abs().with_noun("point", "points")}"
}
