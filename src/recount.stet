// The rules for a batch's totals and its parts. They count the saved answers for themselves, so as
// not to share a mistake with tally.stet, split.stet or parts.stet.
import server/private_rows
import ../share/questions { Reason, WouldReturn }
import ../share/totals { Totals }
import ./readiness
import ./state { Answers, Batch, Part, PartId, State }

// Whether a new batch's totals count each of its replies once, as they were before the release.
pub fn agrees(before: State, after: State, number: Int) -> Bool {
  claim if agrees_in_any_order(before, after, number) { result }

  batch = after.batches.get(number) else return false
  authors = after.envelopes.all_with_key(it => it.batch, number).keys()
  prove are_in_batch(after, number, authors)
  counts_each(batch.totals, before, authors)
}

// The same for its parts.
pub fn parts_agree(before: State, after: State, number: Int) -> Bool {
  claim if agrees_in_any_order(before, after, number) { result }

  batch = after.batches.get(number) else return false
  authors = after.envelopes.all_with_key(it => it.batch, number).keys()
  prove are_in_batch(after, number, authors)
  parts_count_each(batch.parts, before, authors)
}

// Whether each reply belongs in just one of the parts, and each part counts those that belong in
// it.
pub fn parts_count_each(parts: [Part], saved: State, authors: [Text]) -> Bool {
  ids = parts.map(it => it.id())
  ids.all(id => ids.count(it => it == id) == 1)
    and authors.all(author => ids.has(part_of(saved, author, ids)))
    and parts.all(it => counts_each(it.totals, saved, in_part(saved, authors, ids, it.id())))
}

pub fn in_part(saved: State, authors: [Text], ids: [PartId], id: PartId) -> List<Text> {
  authors.filter(author => part_of(saved, author, ids) == id)
}

// A reply belongs in its own department's part if that's shown, and otherwise in "Everyone else".
pub fn part_of(saved: State, author: Str, ids: [PartId]) -> PartId {
  if answers_of(saved, author)?.department is some(own) and ids.has(:department(own)) {
    :department(own)
  } else {
    :everyone_else
  }
}

pub fn add_up_to(whole: Totals, parts: [Part]) -> Bool {
  parts.sum(it => it.totals.replies) == whole.replies
    and Reason.all.all(reason => parts.sum(it => it.totals.chose(reason)) == whole.chose(reason))
    and WouldReturn.all.all(answer => parts.sum(it => it.totals.said(answer)) == whole.said(answer))
}

pub fn counts_each(totals: Totals, saved: State, authors: [Text]) -> Bool {
  totals.replies == authors.size
    and Reason.all.all(reason => totals.chose(reason) == choosing(saved, authors, reason))
    and WouldReturn.all.all(answer => totals.said(answer) == saying(saved, authors, answer))
}

pub fn choosing(saved: State, authors: [Text], reason: Reason) -> Int {
  authors.count(author => answers_of(saved, author) is some(given) and given.reasons.has(reason))
}

pub fn saying(saved: State, authors: [Text], answer: WouldReturn) -> Int {
  authors.count(author => answers_of(saved, author)?.would_return == answer)
}

pub fn answers_of(saved: State, author: Str) -> Answers? {
  stored = try saved.answers.get(author)
  stored.read(private_rows.read_as(author))
}

// ## Proofs
// A release finds the authors by their dates, and the rule finds them by their ids.

pub spec fn agrees_in_any_order(before: State, after: State, number: Int) -> Bool {
  after.batches.row(number) is some(batch) and every authors: List<Text> {
    if are_in_batch(after, number, authors) {
      counts_each(batch.totals, before, authors) and parts_count_each(batch.parts, before, authors)
    }
  }
}

// Whether `authors` has everyone whose reply is in that batch, once, and nobody else.
pub spec fn are_in_batch(saved: State, number: Int, authors: [Text]) -> Bool {
  authors.all_distinct(it => it) and every author: Text {
    authors.has(author) == (saved.envelopes.row(author)?.batch == number)
  }
}

// Whether each part meets the minimum, and the promise to each of these authors who belongs in it.
pub spec fn are_large_enough(parts: [Part], saved: State, authors: [Text]) -> Bool {
  every part in parts {
    part.totals.replies >= saved.minimum and every author in authors {
      if part_of(saved, author, parts.map(it => it.id())) == part.id() {
        part.totals.replies >= readiness.promised(saved, author)
      }
    }
  }
}

pub spec fn are_same_people(these: [Text], those: [Text]) -> Bool {
  these.all_distinct(it => it)
    and those.all_distinct(it => it)
    and every author: Text { these.has(author) == those.has(author) }
}

// Whether `replies` has these authors' saved answers, in the same order.
pub spec fn are_answers_of(replies: [Answers], saved: State, authors: [Text]) -> Bool {
  replies.size == authors.size
    and every i, author in authors { answers_of(saved, author) == replies[i] }
}

pub proof fn same_counts(replies: [Answers], saved: State, authors: [Text]) {
  require are_answers_of(replies, saved, authors)
  claim every reason: Reason {
    replies.count(it => it.reasons.has(reason)) == choosing(saved, authors, reason)
  }

  claim every answer: WouldReturn {
    replies.count(it => it.would_return == answer) == saying(saved, authors, answer)
  }
}

pub proof fn any_order_will_do(batch: Batch, saved: State, authors: [Text]) {
  require counts_each(batch.totals, saved, authors), parts_count_each(batch.parts, saved, authors)
  claim every found: List<Text> {
    if are_same_people(authors, found) {
      counts_each(batch.totals, saved, found) and parts_count_each(batch.parts, saved, found)
    }
  } by {
    order_is_ignored(batch.totals, saved, authors, found)
    parts_ignore_order(batch.parts, saved, authors, found)
  }
}

proof fn order_is_ignored(totals: Totals, saved: State, these: [Text], those: [Text]) {
  require are_same_people(these, those), counts_each(totals, saved, these)
  claim counts_each(totals, saved, those)

  only_order_differs(these, those)
}

proof fn only_order_differs(these: [Text], those: [Text]) {
  require are_same_people(these, those)
  claim is_permutation(these, those)
}

proof fn parts_ignore_order(parts: [Part], saved: State, these: [Text], those: [Text]) {
  require are_same_people(these, those), parts_count_each(parts, saved, these)
  claim parts_count_each(parts, saved, those)

  ids = parts.map(it => it.id())
  prove every part in parts {
    counts_each(part.totals, saved, in_part(saved, those, ids, part.id()))
  } by {
    order_is_ignored(
      part.totals,
      saved,
      in_part(saved, these, ids, part.id()),
      in_part(saved, those, ids, part.id()),
    )
  }
}

pub proof fn parts_add_up(whole: Totals, parts: [Part], saved: State, authors: [Text]) {
  require authors.all_distinct(it => it),
    counts_each(whole, saved, authors),
    parts_count_each(parts, saved, authors)
  claim add_up_to(whole, parts)

  ids = parts.map(it => it.id())
  prove parts.all_distinct(it => it.id())
  some_parts_add_up(parts, saved, authors, ids)
  prove are_same_people(in_parts(saved, authors, ids, parts), authors)
  only_order_differs(in_parts(saved, authors, ids, parts), authors)
}

spec fn in_parts(saved: State, authors: [Text], ids: [PartId], parts: [Part]) -> List<Text> {
  authors.filter(author => parts.any(it => it.id() == part_of(saved, author, ids)))
}

spec fn sums_count_each(parts: [Part], saved: State, authors: [Text]) -> Bool {
  parts.sum(it => it.totals.replies) == authors.size
    and every reason: Reason {
      parts.sum(it => it.totals.chose(reason)) == choosing(saved, authors, reason)
    }
    and every answer: WouldReturn {
      parts.sum(it => it.totals.said(answer)) == saying(saved, authors, answer)
    }
}

// Any choice of parts adds up to the totals of the replies in them. This goes a part at a time.
proof fn some_parts_add_up(parts: [Part], saved: State, authors: [Text], ids: [PartId]) {
  require parts.all_distinct(it => it.id()),
    authors.all_distinct(it => it),
    every part in parts {
      counts_each(part.totals, saved, in_part(saved, authors, ids, part.id()))
    }

  claim sums_count_each(parts, saved, in_parts(saved, authors, ids, parts))

  if parts.is_empty() { return }
  some_parts_add_up(parts[1..], saved, authors, ids)
  counts_join(
    saved,
    in_part(saved, authors, ids, parts[0].id()),
    in_parts(saved, authors, ids, parts[1..]),
    in_parts(saved, authors, ids, parts),
  )
}

proof fn counts_join(saved: State, these: [Text], those: [Text], both: [Text]) {
  require these.all_distinct(it => it),
    those.all_distinct(it => it),
    both.all_distinct(it => it),
    every author: Text { both.has(author) == (these.has(author) or those.has(author)) },
    every author in these { not those.has(author) }
  claim both.size == these.size + those.size
  claim every reason: Reason {
    choosing(saved, both, reason) == choosing(saved, these, reason) + choosing(saved, those, reason)
  }

  claim every answer: WouldReturn {
    saying(saved, both, answer) == saying(saved, these, answer) + saying(saved, those, answer)
  }

  pigeonhole(these + those, it => it, both)  // so the two together aren't too long for a List
  only_order_differs(these + those, both)
}
