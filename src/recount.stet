// The rules for a batch's totals and its parts. They count the saved answers for themselves, so as
// not to share a mistake with tally.stet, split.stet or batches.stet.
import server/private_rows
import ../share/questions { Reason, WouldReturn }
import ../share/totals { Totals }
import ./readiness
import ./state { Answers, Part, State }

// Whether a new batch's totals count each of its replies once, as they were before the release.
pub fn agrees(before: State, after: State, number: Int) -> Bool {
  claim if agrees_in_any_order(before, after, number) { result }

  batch = after.batches.get(number) else return false
  authors = after.envelopes.all_with_key(it => it.batch, number).keys()
  prove are_in_batch(after, number, authors)
  counts_each(batch.totals, before, authors)
}

// The same for its parts.
pub fn parts_agree(before: State, after: State, number: Int) -> Bool {
  claim if agrees_in_any_order(before, after, number) { result }

  batch = after.batches.get(number) else return false
  authors = after.envelopes.all_with_key(it => it.batch, number).keys()
  prove are_in_batch(after, number, authors)
  parts_count_each(batch.parts, before, authors)
}

// Whether each reply belongs in just one of the parts, and each part counts those that belong in
// it.
pub fn parts_count_each(parts: [Part], saved: State, authors: [Text]) -> Bool {
  shown = parts.map(it => it.department)
  shown.all(place => shown.count(it => it == place) == 1)
    and authors.all(author => shown.has(place_of(saved, author, shown)))
    and parts.all(
      it => counts_each(it.totals, saved, placed_in(saved, authors, shown, it.department))
    )
}

pub fn placed_in(saved: State, authors: [Text], shown: [Int?], place: Int?) -> List<Text> {
  authors.filter(author => place_of(saved, author, shown) == place)
}

// A reply belongs in its own department's part if that's shown, and otherwise in "Everyone else".
pub fn place_of(saved: State, author: Str, shown: [Int?]) -> Int? {
  own = answers_of(saved, author)?.department
  if shown.has(own) { own } else { none }
}

pub fn add_up_to(whole: Totals, parts: [Part]) -> Bool {
  parts.sum(it => it.totals.replies) == whole.replies
    and Reason.all.all(reason => parts.sum(it => it.totals.chose(reason)) == whole.chose(reason))
    and WouldReturn.all.all(answer => parts.sum(it => it.totals.said(answer)) == whole.said(answer))
}

pub fn counts_each(totals: Totals, saved: State, authors: [Text]) -> Bool {
  totals.replies == authors.size
    and Reason.all.all(reason => totals.chose(reason) == choosing(saved, authors, reason))
    and WouldReturn.all.all(answer => totals.said(answer) == saying(saved, authors, answer))
}

pub fn choosing(saved: State, authors: [Text], reason: Reason) -> Int {
  authors.count(author => answers_of(saved, author) is some(given) and given.reasons.has(reason))
}

pub fn saying(saved: State, authors: [Text], answer: WouldReturn) -> Int {
  authors.count(author => answers_of(saved, author)?.would_return == answer)
}

pub fn answers_of(saved: State, author: Str) -> Answers? {
  stored = try saved.answers.get(author)
  stored.read(private_rows.read_as(author))
}

// ## Proofs
// A release finds the authors by their dates, and the rule finds them by their ids.

pub spec fn agrees_in_any_order(before: State, after: State, number: Int) -> Bool {
  after.batches.row(number) is some(batch) and every authors: List<Text> {
    if are_in_batch(after, number, authors) {
      counts_each(batch.totals, before, authors) and parts_count_each(batch.parts, before, authors)
    }
  }
}

// Whether `authors` has everyone whose reply is in that batch, once, and nobody else.
pub spec fn are_in_batch(saved: State, number: Int, authors: [Text]) -> Bool {
  authors.all_distinct(it => it) and every author: Text {
    authors.has(author) == (saved.envelopes.row(author)?.batch == number)
  }
}

// Whether each part meets the minimum, and the promise to each of these authors who belongs in it.
pub spec fn are_large_enough(parts: [Part], saved: State, authors: [Text]) -> Bool {
  every part in parts {
    part.totals.replies >= saved.minimum and every author in authors {
      if place_of(saved, author, parts.map(it => it.department)) == part.department {
        part.totals.replies >= readiness.promised(saved, author)
      }
    }
  }
}

pub spec fn are_same_people(these: [Text], those: [Text]) -> Bool {
  these.all_distinct(it => it)
    and those.all_distinct(it => it)
    and every author: Text { these.has(author) == those.has(author) }
}

pub proof fn order_is_ignored(totals: Totals, saved: State, these: [Text], those: [Text]) {
  require are_same_people(these, those), counts_each(totals, saved, these)
  claim counts_each(totals, saved, those)

  only_order_differs(these, those)
}

pub proof fn only_order_differs(these: [Text], those: [Text]) {
  require are_same_people(these, those)
  claim is_permutation(these, those)
}

pub proof fn parts_ignore_order(parts: [Part], saved: State, these: [Text], those: [Text]) {
  require are_same_people(these, those), parts_count_each(parts, saved, these)
  claim parts_count_each(parts, saved, those)

  shown = parts.map(it => it.department)
  prove every part in parts {
    counts_each(part.totals, saved, placed_in(saved, those, shown, part.department))
  } by {
    order_is_ignored(
      part.totals,
      saved,
      placed_in(saved, these, shown, part.department),
      placed_in(saved, those, shown, part.department),
    )
  }
}

pub proof fn parts_add_up(whole: Totals, parts: [Part], saved: State, authors: [Text]) {
  require authors.all_distinct(it => it),
    counts_each(whole, saved, authors),
    parts_count_each(parts, saved, authors)
  claim add_up_to(whole, parts)

  shown = parts.map(it => it.department)
  prove parts.all_distinct(it => it.department)
  some_parts_add_up(parts, saved, authors, shown)
  prove are_same_people(placed_among(saved, authors, shown, parts), authors)
  only_order_differs(placed_among(saved, authors, shown, parts), authors)
}

spec fn placed_among(saved: State, authors: [Text], shown: [Int?], parts: [Part]) -> List<Text> {
  authors.filter(author => parts.any(it => it.department == place_of(saved, author, shown)))
}

spec fn sums_count_each(parts: [Part], saved: State, authors: [Text]) -> Bool {
  parts.sum(it => it.totals.replies) == authors.size
    and every reason: Reason {
      parts.sum(it => it.totals.chose(reason)) == choosing(saved, authors, reason)
    }
    and every answer: WouldReturn {
      parts.sum(it => it.totals.said(answer)) == saying(saved, authors, answer)
    }
}

// Any choice of parts adds up to the totals of the replies in them. This goes a part at a time.
proof fn some_parts_add_up(parts: [Part], saved: State, authors: [Text], shown: [Int?]) {
  require parts.all_distinct(it => it.department),
    authors.all_distinct(it => it),
    every part in parts {
      counts_each(part.totals, saved, placed_in(saved, authors, shown, part.department))
    }

  claim sums_count_each(parts, saved, placed_among(saved, authors, shown, parts))

  if parts.is_empty() { return }
  some_parts_add_up(parts[1..], saved, authors, shown)
  counts_join(
    saved,
    placed_in(saved, authors, shown, parts[0].department),
    placed_among(saved, authors, shown, parts[1..]),
    placed_among(saved, authors, shown, parts),
  )
}

proof fn counts_join(saved: State, these: [Text], those: [Text], both: [Text]) {
  require these.all_distinct(it => it),
    those.all_distinct(it => it),
    both.all_distinct(it => it),
    every author: Text { both.has(author) == (these.has(author) or those.has(author)) },
    every author in these { not those.has(author) }
  claim both.size == these.size + those.size
  claim every reason: Reason {
    choosing(saved, both, reason) == choosing(saved, these, reason) + choosing(saved, those, reason)
  }

  claim every answer: WouldReturn {
    saying(saved, both, answer) == saying(saved, these, answer) + saying(saved, those, answer)
  }

  pigeonhole(these + those, it => it, both)  // so the two together aren't too long for a List
  only_order_differs(these + those, both)
}
