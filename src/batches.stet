// What the personnel officer sees and does.
import calls { Seen }
import time { Date }
import server/backend { Now, Tx, User }
import server/private_rows
import ../share/questions { Reason, WouldReturn }
import ../share/totals { Totals }
import ./access
import ./company_time
import ./recount
import ./state { Answers, Envelope, State }
import ./tally

pub data Batch { key number: Int, released_on: Date, totals: Totals }

// `needed` is above `minimum` if one of the replies was promised a larger batch.
pub data NextBatch { number: Int, ready: Size, needed: Int, minimum: Int }

// Gives the oldest first.
export query released(user: User, db: State) -> List<Batch> {
  access.permit(user, :see_totals)
  db.batches.all().to_list().map(((number, saved)) => Batch {
    number,
    released_on: saved.released_on,
    totals: saved.totals,
  })
}

export query next(user: User, db: State, now: Now) -> NextBatch {
  access.permit(user, :see_totals)
  next_batch(db, ready_authors(db, now))
}

// Puts every reply that's ready in a new batch, and returns its number. If the officer could pick
// among them, they could put a stranger with four friends whose answers they know.
export mutation release(user: User, edit db: State, edit tx: Tx, seen: Seen<NextBatch>) -> Int {
  access.permit(user, :release)
  if db.batches.has(seen.value.number) {
    fail calls.invalid("Batch {seen.value.number} has already been released.")
  }

  authors = ready_authors(db, tx.now)
  batch = next_batch(db, authors)
  if batch.ready < batch.needed {
    fail calls.invalid("This batch needs {batch.needed} replies, and has only {batch.ready}.")
  }

  seen.check_unchanged(
    batch,
    message: "The batch has changed since you saw it. Check it, and try again.",
  )
  include(edit db, authors, batch.number, company_time.today(db, tx.now))
  batch.number
}

fn ready_authors(db: State, now: Moment) -> List<Text> {
  claim every author: Text { result.has(author) == db.is_ready(author, now) }
  claim result.all_distinct(it => it)

  due_authors(db, now).filter(author => not db.disabled_since.has(author))
}

fn due_authors(db: State, now: Moment) -> List<Text> {
  claim every author: Text { result.has(author) == db.is_due(author, now) }
  claim result.all_distinct(it => it)

  // An index may find a row more than once, and a Map's keys are known to differ.
  db.envelopes.all_by(it => it.waiting).through(now).to_map().keys()
}

fn next_batch(db: State, authors: [Text]) -> NextBatch {
  promised = authors.filter_map(author => db.envelopes.get(author)?.promised_minimum)
  NextBatch {
    number: db.batches.size() + 1,
    ready: authors.size,
    needed: max(db.minimum, promised.max() else db.minimum),
    minimum: db.minimum,
  }
}

// Saves the totals of these replies, and deletes their answers. It returns nothing, so no answer
// can reach its caller.
pub fn include(edit db: State, authors: [Text], number: Int, today: Date) {
  proved require authors.all_distinct(it => it)
  claim every author: Text {
    if authors.has(author) {
      (old db).envelopes.row(author) is some(sealed)
        and db.envelopes.row(author) == Envelope { ..sealed, batch: number }
        and db.answers.row(author) is none
    } else {
      identical(db.envelopes.row(author), (old db).envelopes.row(author))
        and identical(db.answers.row(author), (old db).answers.row(author))
    }
  }

  claim if (old db).is_valid() { recount.agrees_in_any_order(old db, db, number) }

  totals = totals_of(db, authors)
  spec counted = totals
  db.batches.insert(number, state.Batch { released_on: today, totals })
  for done, author in authors {
    invariant db.envelopes.sum_change(old db.envelopes, state.times_included) == some(done)

    envelope = db.envelopes.get(author) else panic("a reply that's ready has an envelope")
    if envelope.batch is not none { panic("a reply that's ready is in no batch") }
    db.envelopes.put(author, Envelope { ..envelope, batch: number })
    db.answers.remove(author)
  }

  prove if (old db).is_valid() { recount.are_in_batch(db, number, authors) }
  prove every found: List<Text> {
    if (old db).is_valid() and recount.are_in_batch(db, number, found) {
      recount.counts_each(counted, old db, found)
    }
  } by {
    recount.order_is_ignored(counted, old db, authors, found)
  }
}

fn totals_of(db: State, authors: [Text]) -> Totals {
  claim recount.counts_each(result, db, authors)

  replies = authors.map(author => unseal(db, author))
  prove every i, author in authors { recount.answers_of(db, author) == replies[i] }
  prove every reason: Reason {
    replies.count(it => it.reasons.has(reason)) == recount.choosing(db, authors, reason)
  }

  prove every answer: WouldReturn {
    replies.count(it => it.would_return == answer) == recount.saying(db, authors, answer)
  }

  tally.add_up(replies)
}

fn unseal(db: State, author: Str) -> Answers {
  stored = db.answers.get(author) else panic("a waiting reply has answers")
  stored.read(private_rows.read_as(author)) else panic("answers belong to their author")
}
