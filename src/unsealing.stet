// The only code that opens leavers' answers for a release. main.stet keeps it that way, and lets
// only the officer's `release` call it.
import time { Date }
import server/private_rows
import ./parts { count_parts, have_present_names }
import ./readiness
import ./recount
import ./state { Answers, Batch, Envelope, State }
import ./tally

fn unseal(db: State, author: Str) -> Answers {
  stored = db.answers.get(author) else panic("a waiting reply has answers")
  stored.read(private_rows.read_as(author)) else panic("answers belong to their author")
}

// Saves the totals and the parts of these replies, and deletes their answers. It returns nothing,
// so no answer can reach its caller.
pub fn include(edit db: State, authors: [Text], number: Int, today: Date) {
  proved require authors.all_distinct(it => it)
  claim every author: Text {
    if authors.has(author) {
      (old db).envelopes.row(author) is some(sealed)
        and db.envelopes.row(author) == Envelope { ..sealed, batch: number }
        and db.answers.row(author) is none
    } else {
      identical(db.envelopes.row(author), (old db).envelopes.row(author))
        and identical(db.answers.row(author), (old db).answers.row(author))
    }
  }

  claim db.batches.row(number) is some(saved)
    and saved.released_on == today
    and saved.totals.replies == authors.size
    and recount.add_up_to(saved.totals, saved.parts)
    and if readiness.are_enough(authors, 0, old db) {
      recount.are_large_enough(saved.parts, old db, authors)
    }

  claim db.batches.row(number) is some(saved) and have_present_names(saved.parts, old db)
  claim if (old db).is_valid() { recount.agrees_in_any_order(old db, db, number) }

  replies = authors.map(author => unseal(db, author))
  batch = Batch {
    released_on: today,
    totals: tally.add_up(replies),
    parts: count_parts(db, authors, replies),
  }

  spec counted = batch
  proof recount.same_counts(replies, db, authors)
  proof recount.counting_each_adds_up(batch.totals, batch.parts, db, authors)
  db.batches.insert(number, batch)
  for done, author in authors {
    invariant db.envelopes.sum_change(old db.envelopes, state.times_included) == some(done)

    envelope = db.envelopes.get(author) else panic("a reply that's ready has an envelope")
    if envelope.batch is not none { panic("a reply that's ready is in no batch") }
    db.envelopes.put(author, Envelope { ..envelope, batch: number })
    db.answers.remove(author)
  }

  // No older envelope has this number, so the rule finds these same authors, in another order.
  prove if (old db).is_valid() { recount.are_in_batch(db, number, authors) }
  proof recount.any_order_will_do(counted, old db, authors)
}
