// Which replies are ready, and which of those go into a batch. Each needs one that's as large as
// its promise, and as today's minimum. This goes by their envelopes, and never by their answers.
import time { Date }
import ./company_time
import ./old_data
import ./readiness { are_enough, is_among, promised }
import ./state { State }

// Gives everyone whose reply could go into a batch now, if there were enough of them.
pub fn ready_authors(db: State, now: Moment) -> List<Text> {
  claim every author: Text { result.has(author) == db.is_ready(author, now) }
  claim result.all_distinct(it => it)

  // If the company's zone has changed, an envelope may open while it's still the day before there.
  today = company_time.today(db, now)
  opened_authors(db, now)
    .filter(author => is_dated_by(db, author, today) and not old_data.is_held_back(db, author))
}

fn opened_authors(db: State, now: Moment) -> List<Text> {
  claim every author: Text { result.has(author) == db.has_opened(author, now) }
  claim result.all_distinct(it => it)

  // An index may find a row more than once, and a Map's keys are known to differ.
  db.envelopes.all_by(it => it.waiting).through(now).to_map().keys()
}

fn is_dated_by(db: State, author: Str, day: Date) -> Bool {
  db.envelopes.get(author) is some(envelope) and envelope.earliest_date <= day
}

// Returns the most of these authors who could be in a batch with `others` further replies, or none
// if there could be no batch.
pub fn largest_group(db: State, ready: [Text], others: Size = 0) -> List<Text>? {
  proved require ready.all_distinct(it => it)
  claim if result is some(largest) { is_among(largest, ready) and are_enough(largest, others, db) }
  claim every group: List<Text> {
    if is_among(group, ready) and are_enough(group, others, db) {
      result is some(largest) and is_among(group, largest)
    }
  }

  proof readiness.no_group_is_larger(ready)
  for size in reverse db.minimum..ready.size + others + 1 {
    invariant every group: List<Text> {
      if is_among(group, ready) and are_enough(group, others, db) { group.size + others < size }
    }

    willing = promised_at_most(db, ready, size)
    if willing.size + others >= size { return willing }
    proof readiness.no_group_is_larger(willing)
  }

  none
}

// Returns the fewest further replies that would make a batch possible.
pub fn fewest_missing(db: State, ready: [Text]) -> Size {
  proved require ready.all_distinct(it => it)
  claim any group: List<Text> { is_among(group, ready) and are_enough(group, result, db) }
  claim every group: List<Text> {
    every others in 0..result {
      not (is_among(group, ready) and are_enough(group, others, db))
    }
  }

  for others in 0..db.minimum {
    if largest_group(db, ready, others: others) is not none { return others }
  }

  db.minimum
}

// Returns the smallest size of batch that all of these authors could be in.
pub fn needed_for(db: State, authors: [Text]) -> Int {
  claim result >= db.minimum and every author in authors { result >= promised(db, author) }
  claim result == db.minimum or any author in authors { result == promised(db, author) }

  promises = authors.filter_map(author => db.envelopes.get(author)?.promised_minimum)
  max(db.minimum, promises.max() else db.minimum)
}

fn promised_at_most(db: State, authors: [Text], size: Int) -> List<Text> {
  claim every author: Text {
    result.has(author) == (authors.has(author) and promised(db, author) <= size)
  }

  claim if authors.all_distinct(it => it) { result.all_distinct(it => it) }

  authors.filter(author => {
    envelope = db.envelopes.get(author) else panic("a reply that's ready has an envelope")
    envelope.promised_minimum <= size
  })
}
