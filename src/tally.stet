// Turns answers into totals.
import ../share/questions { Reason, WouldReturn }
import ../share/totals { Totals }
import ./state { Answers }

pub fn add_up(replies: [Answers]) -> Totals {
  claim result.replies == replies.size
  claim every reason: Reason {
    result.chose(reason) == replies.count(it => it.reasons.has(reason))
  }

  claim every answer: WouldReturn {
    result.said(answer) == replies.count(it => it.would_return == answer)
  }

  // Nobody gets more weight by repeating a reason.
  claim every reason: Reason { result.chose(reason) <= replies.size }

  Totals {
    replies: replies.size,
    reasons: Map.of(Reason.all, reason => (reason, replies.count(it => it.reasons.has(reason)))),
    returns: Map.of(
      WouldReturn.all,
      answer => (answer, replies.count(it => it.would_return == answer)),
    ),
  }
}
