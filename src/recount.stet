// The rules for a batch's totals and its parts. They count the saved answers for themselves, so as
// not to share a mistake with tally.stet, split.stet or parts.stet.
part recount_proofs

import server/private_rows
import ../share/questions { Reason, WouldReturn }
import ../share/totals { Totals }
import ./readiness
import ./state { Answers, Batch, Part, PartId, State }

// Gives everyone whose reply is in that batch.
pub fn authors_in(saved: State, number: Int) -> List<Text> {
  claim are_in_batch(saved, number, result)

  saved.envelopes.all_with_key(it => it.batch, number).keys()
}

// Whether the totals count each of these authors' replies once, and no others.
pub fn counts_each(totals: Totals, saved: State, authors: [Text]) -> Bool {
  totals.replies == authors.size
    and Reason.all.all(reason => totals.chose(reason) == choosing(saved, authors, reason))
    and WouldReturn.all.all(answer => totals.said(answer) == saying(saved, authors, answer))
}

// Whether each reply belongs in just one of the parts, and each part counts those that belong in
// it.
pub fn parts_count_each(parts: [Part], saved: State, authors: [Text]) -> Bool {
  ids = parts.map(it => it.id())
  ids.all(id => ids.count(it => it == id) == 1)
    and authors.all(author => ids.has(part_of(saved, author, ids)))
    and parts.all(it => counts_each(it.totals, saved, in_part(saved, authors, ids, it.id())))
}

pub fn add_up_to(whole: Totals, parts: [Part]) -> Bool {
  parts.sum(it => it.totals.replies) == whole.replies
    and Reason.all.all(reason => parts.sum(it => it.totals.chose(reason)) == whole.chose(reason))
    and WouldReturn.all.all(answer => parts.sum(it => it.totals.said(answer)) == whole.said(answer))
}

pub fn in_part(saved: State, authors: [Text], ids: [PartId], id: PartId) -> List<Text> {
  authors.filter(author => part_of(saved, author, ids) == id)
}

// A reply belongs in its own department's part if that's shown, and otherwise in "Everyone else".
pub fn part_of(saved: State, author: Str, ids: [PartId]) -> PartId {
  if answers_of(saved, author)?.department is some(own) and ids.has(:department(own)) {
    :department(own)
  } else {
    :everyone_else
  }
}

pub fn choosing(saved: State, authors: [Text], reason: Reason) -> Int {
  authors.count(author => answers_of(saved, author) is some(given) and given.reasons.has(reason))
}

pub fn saying(saved: State, authors: [Text], answer: WouldReturn) -> Int {
  authors.count(author => answers_of(saved, author)?.would_return == answer)
}

pub fn answers_of(saved: State, author: Str) -> Answers? {
  stored = try saved.answers.get(author)
  stored.read(private_rows.read_as(author))
}

// ## What the claims mean

pub spec fn agrees_in_any_order(before: State, after: State, number: Int) -> Bool {
  after.batches.row(number) is some(batch) and every authors: List<Text> {
    if are_in_batch(after, number, authors) {
      counts_each(batch.totals, before, authors) and parts_count_each(batch.parts, before, authors)
    }
  }
}

// Whether `authors` has everyone whose reply is in that batch, once, and nobody else.
pub spec fn are_in_batch(saved: State, number: Int, authors: [Text]) -> Bool {
  authors.all_distinct(it => it) and every author: Text {
    authors.has(author) == (saved.envelopes.row(author)?.batch == number)
  }
}

// Whether each part meets the minimum, and the promise to each of these authors who belongs in it.
pub spec fn are_large_enough(parts: [Part], saved: State, authors: [Text]) -> Bool {
  every part in parts {
    part.totals.replies >= saved.minimum and every author in authors {
      if part_of(saved, author, parts.map(it => it.id())) == part.id() {
        part.totals.replies >= readiness.promised(saved, author)
      }
    }
  }
}

// Whether `replies` has these authors' saved answers, in the same order.
pub spec fn are_answers_of(replies: [Answers], saved: State, authors: [Text]) -> Bool {
  replies.size == authors.size
    and every i, author in authors { answers_of(saved, author) == replies[i] }
}
