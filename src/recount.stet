// The rule for a batch's totals. It counts the saved answers for itself, so as not to share a
// mistake with tally.stet or batches.stet.
import server/private_rows
import ../share/questions { Reason, WouldReturn }
import ../share/totals { Totals }
import ./state { Answers, State }

// Whether a new batch's totals count each of its replies once, as they were before the release.
pub fn agrees(before: State, after: State, number: Int) -> Bool {
  claim if agrees_in_any_order(before, after, number) { result }

  batch = after.batches.get(number) else return false
  authors = after.envelopes.all_with_key(it => it.batch, number).keys()
  prove are_in_batch(after, number, authors)
  counts_each(batch.totals, before, authors)
}

pub fn counts_each(totals: Totals, saved: State, authors: [Text]) -> Bool {
  totals.replies == authors.size
    and Reason.all.all(reason => totals.chose(reason) == choosing(saved, authors, reason))
    and WouldReturn.all.all(answer => totals.said(answer) == saying(saved, authors, answer))
}

pub fn choosing(saved: State, authors: [Text], reason: Reason) -> Int {
  authors.count(author => answers_of(saved, author) is some(given) and given.reasons.has(reason))
}

pub fn saying(saved: State, authors: [Text], answer: WouldReturn) -> Int {
  authors.count(author => answers_of(saved, author)?.would_return == answer)
}

pub fn answers_of(saved: State, author: Str) -> Answers? {
  stored = try saved.answers.get(author)
  stored.read(private_rows.read_as(author))
}

// ## Proofs
// A release finds the authors by their dates, and the rule finds them by their ids.

pub spec fn agrees_in_any_order(before: State, after: State, number: Int) -> Bool {
  after.batches.row(number) is some(batch) and every authors: List<Text> {
    if are_in_batch(after, number, authors) { counts_each(batch.totals, before, authors) }
  }
}

// Whether `authors` has everyone whose reply is in that batch, once, and nobody else.
pub spec fn are_in_batch(saved: State, number: Int, authors: [Text]) -> Bool {
  authors.all_distinct(it => it) and every author: Text {
    authors.has(author) == (saved.envelopes.row(author)?.batch == number)
  }
}

pub spec fn are_same_people(these: [Text], those: [Text]) -> Bool {
  these.all_distinct(it => it)
    and those.all_distinct(it => it)
    and every author: Text { these.has(author) == those.has(author) }
}

pub proof fn order_is_ignored(totals: Totals, saved: State, these: [Text], those: [Text]) {
  require are_same_people(these, those), counts_each(totals, saved, these)
  claim counts_each(totals, saved, those)

  only_order_differs(these, those)
}

pub proof fn only_order_differs(these: [Text], those: [Text]) {
  require are_same_people(these, those)
  claim is_permutation(these, those)
}
