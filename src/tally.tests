test "each reply counts once for each of its reasons" {
  totals = add_up([
    Answers { reasons: [:pay, :pay, :manager], would_return: :no },
    Answers { reasons: [:pay], would_return: :yes },
    Answers { reasons: [:other], would_return: :no },
  ])

  expect totals.replies == 3
  expect Reason.all.map(reason => totals.chose(reason)) == [2, 0, 1, 0, 0, 0, 0, 0, 0, 0, 0, 1]
  expect WouldReturn.all.map(answer => totals.said(answer)) == [1, 0, 2]
}

test "not even the order of the totals tells who replied first" (replies: List<Answers>) {
  (forward, backward) = (add_up(replies), add_up(replies.reversed()))
  expect forward == backward
  expect forward.reasons.keys() == backward.reasons.keys()
  expect forward.returns.keys() == backward.returns.keys()
}
