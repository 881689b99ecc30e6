// Which of the ready replies go into a batch. Each needs one that's as large as its promise, and as
// today's minimum.
import ./readiness { are_enough, is_among, promised }
import ./state { State }

// Returns the most of these authors who could be in a batch with `others` further replies, or none
// if there could be no batch.
pub fn largest_group(db: State, ready: [Text], others: Size = 0) -> List<Text>? {
  proved require ready.all_distinct(it => it)
  claim if result is some(largest) { is_among(largest, ready) and are_enough(largest, others, db) }
  claim every group: List<Text> {
    if is_among(group, ready) and are_enough(group, others, db) {
      result is some(largest) and is_among(group, largest)
    }
  }

  proof readiness.no_group_is_larger(ready)
  for size in reverse db.minimum..ready.size + others + 1 {
    invariant every group: List<Text> {
      if is_among(group, ready) and are_enough(group, others, db) { group.size + others < size }
    }

    willing = promised_at_most(db, ready, size)
    if willing.size + others >= size { return willing }
    proof readiness.no_group_is_larger(willing)
  }

  none
}

// Returns the fewest further replies that would make a batch possible.
pub fn fewest_missing(db: State, ready: [Text]) -> Size {
  proved require ready.all_distinct(it => it)
  claim any group: List<Text> { is_among(group, ready) and are_enough(group, result, db) }
  claim every group: List<Text> {
    every others in 0..result {
      not (is_among(group, ready) and are_enough(group, others, db))
    }
  }

  for others in 0..db.minimum {
    if largest_group(db, ready, others: others) is not none { return others }
  }

  db.minimum
}

fn promised_at_most(db: State, authors: [Text], size: Int) -> List<Text> {
  claim every author: Text {
    result.has(author) == (authors.has(author) and promised(db, author) <= size)
  }

  claim if authors.all_distinct(it => it) { result.all_distinct(it => it) }

  authors.filter(author => {
    envelope = db.envelopes.get(author) else panic("a reply that's ready has an envelope")
    envelope.promised_minimum <= size
  })
}
