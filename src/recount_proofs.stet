// Lemmas that take a release from what it counted to what the rules ask.
part of recount

// A release counts the answers that it has opened, and the rules count their authors.
pub proof fn same_counts(replies: [Answers], saved: State, authors: [Text]) {
  require are_answers_of(replies, saved, authors)
  claim every reason: Reason {
    replies.count(it => it.reasons.has(reason)) == choosing(saved, authors, reason)
  }

  claim every answer: WouldReturn {
    replies.count(it => it.would_return == answer) == saying(saved, authors, answer)
  }
}

// ## The authors' order
// A release finds the authors by their dates, and the rules find them by their ids.

pub proof fn any_order_will_do(batch: Batch, saved: State, authors: [Text]) {
  require counts_each(batch.totals, saved, authors), parts_count_each(batch.parts, saved, authors)
  claim every found: List<Text> {
    if are_same_people(authors, found) {
      counts_each(batch.totals, saved, found) and parts_count_each(batch.parts, saved, found)
    }
  } by {
    order_is_ignored(batch.totals, saved, authors, found)
    parts_ignore_order(batch.parts, saved, authors, found)
  }
}

proof fn order_is_ignored(totals: Totals, saved: State, these: [Text], those: [Text]) {
  require are_same_people(these, those), counts_each(totals, saved, these)
  claim counts_each(totals, saved, those)

  only_order_differs(these, those)
}

proof fn parts_ignore_order(parts: [Part], saved: State, these: [Text], those: [Text]) {
  require are_same_people(these, those), parts_count_each(parts, saved, these)
  claim parts_count_each(parts, saved, those)

  ids = parts.map(it => it.id())
  prove every part in parts {
    counts_each(part.totals, saved, in_part(saved, those, ids, part.id()))
  } by {
    order_is_ignored(
      part.totals,
      saved,
      in_part(saved, these, ids, part.id()),
      in_part(saved, those, ids, part.id()),
    )
  }
}

proof fn only_order_differs(these: [Text], those: [Text]) {
  require are_same_people(these, those)
  claim is_permutation(these, those)
}

spec fn are_same_people(these: [Text], those: [Text]) -> Bool {
  these.all_distinct(it => it)
    and those.all_distinct(it => it)
    and every author: Text { these.has(author) == those.has(author) }
}

// ## The parts' sums

// If the whole and the parts each count their own replies, then the parts add up to the whole.
pub proof fn counting_each_adds_up(whole: Totals, parts: [Part], saved: State, authors: [Text]) {
  require authors.all_distinct(it => it),
    counts_each(whole, saved, authors),
    parts_count_each(parts, saved, authors)
  claim add_up_to(whole, parts)

  ids = parts.map(it => it.id())
  prove parts.all_distinct(it => it.id())
  some_parts_add_up(parts, saved, authors, ids)
  prove are_same_people(in_parts(saved, authors, ids, parts), authors)
  only_order_differs(in_parts(saved, authors, ids, parts), authors)
}

// Any choice of parts adds up to the totals of the replies in them. This goes a part at a time.
proof fn some_parts_add_up(parts: [Part], saved: State, authors: [Text], ids: [PartId]) {
  require parts.all_distinct(it => it.id()),
    authors.all_distinct(it => it),
    every part in parts {
      counts_each(part.totals, saved, in_part(saved, authors, ids, part.id()))
    }

  claim sums_count_each(parts, saved, in_parts(saved, authors, ids, parts))

  if parts.is_empty() { return }
  some_parts_add_up(parts[1..], saved, authors, ids)
  counts_join(
    saved,
    in_part(saved, authors, ids, parts[0].id()),
    in_parts(saved, authors, ids, parts[1..]),
    in_parts(saved, authors, ids, parts),
  )
}

proof fn counts_join(saved: State, these: [Text], those: [Text], both: [Text]) {
  require these.all_distinct(it => it),
    those.all_distinct(it => it),
    both.all_distinct(it => it),
    every author: Text { both.has(author) == (these.has(author) or those.has(author)) },
    every author in these { not those.has(author) }
  claim both.size == these.size + those.size
  claim every reason: Reason {
    choosing(saved, both, reason) == choosing(saved, these, reason) + choosing(saved, those, reason)
  }

  claim every answer: WouldReturn {
    saying(saved, both, answer) == saying(saved, these, answer) + saying(saved, those, answer)
  }

  pigeonhole(these + those, it => it, both)  // so the two together aren't too long for a List
  only_order_differs(these + those, both)
}

spec fn in_parts(saved: State, authors: [Text], ids: [PartId], parts: [Part]) -> List<Text> {
  authors.filter(author => parts.any(it => it.id() == part_of(saved, author, ids)))
}

spec fn sums_count_each(parts: [Part], saved: State, authors: [Text]) -> Bool {
  parts.sum(it => it.totals.replies) == authors.size
    and every reason: Reason {
      parts.sum(it => it.totals.chose(reason)) == choosing(saved, authors, reason)
    }
    and every answer: WouldReturn {
      parts.sum(it => it.totals.said(answer)) == saying(saved, authors, answer)
    }
}
