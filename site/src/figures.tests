fn totals_of(replies: Size, counts: [(Reason, Size)]) -> Totals {
  Totals { replies, reasons: Map.of(counts, pair => pair), returns: Map() }
}

test "a percentage is rounded to the nearest" {
  shares = [(0, 5), (1, 3), (2, 3), (1, 8), (7, 7)].map(((count, whole)) => Share { count, whole })
  expect shares.map(it => it.percent()) == [0, 33, 67, 13, 100]
}

test "earlier batches are weighed by their size" {
  earlier = [totals_of(5, [(:pay, 5)]), totals_of(15, [])]
  expect Answer.reason(:pay).share_in_all(earlier)?.percent() == 25
  expect Answer.reason(:pay).share_in_all([]) is none
}

test "a tie for the top reason isn't shown as a win" {
  expect top_reason(totals_of(5, [(:pay, 1), (:workload, 4)])) == "Workload"
  expect top_reason(totals_of(5, [(:workload, 3), (:manager, 3)])) == "My manager, Workload"
  expect top_reason(totals_of(3, [(:pay, 1), (:work, 1), (:other, 1)])) == "3 reasons tie"
}

test "a change says which way it went" {
  expect [12, -1, 0].map(change_text) == ["Up 12 points", "Down 1 point", "No change"]
}
