// Who can go into the next batch, and what the officer should be told of it. Only proofs use this.
import ./batches { NextBatch }
import ./state { State }

pub spec fn is_next(batch: NextBatch, db: State, now: Moment) -> Bool {
  batch.number == db.batches.size() + 1
    and batch.minimum == db.minimum
    and is_ready_count(batch.ready, db, now)
    and is_most_that_can_go(batch.going, db, now)
    and is_fewest_missing(batch.missing, db, now)
    and is_needed(batch.needed, db, now)
}

pub spec fn is_ready_count(count: Int, db: State, now: Moment) -> Bool {
  any authors: List<Text> { are_ready(authors, db, now) and authors.size == count }
}

// Whether `authors` has everyone whose reply is ready, once, and nobody else.
pub spec fn are_ready(authors: [Text], db: State, now: Moment) -> Bool {
  authors.all_distinct(it => it)
    and every author: Text { authors.has(author) == db.is_ready(author, now) }
}

// Whether a batch of this size meets the minimum, and the promise to each reply that's ready.
pub spec fn is_enough(size: Int, db: State, now: Moment) -> Bool {
  size >= db.minimum and every author: Text {
    if db.is_ready(author, now) { size >= promised(db, author) }
  }
}

pub spec fn is_needed(size: Int, db: State, now: Moment) -> Bool {
  is_enough(size, db, now) and not is_enough(size - 1, db, now)
}

// Whether a batch of this group and so many others meets the minimum, and the group's promises.
pub spec fn are_enough(group: [Text], others: Int, db: State) -> Bool {
  group.size + others >= db.minimum
    and every author in group { group.size + others >= promised(db, author) }
}

// The same, for a group whose replies are all ready.
pub spec fn can_go(group: [Text], others: Int, db: State, now: Moment) -> Bool {
  group.all_distinct(it => it)
    and are_enough(group, others, db)
    and every author in group { db.is_ready(author, now) }
}

pub spec fn is_most_that_can_go(count: Int, db: State, now: Moment) -> Bool {
  (count == 0 or any group: List<Text> { can_go(group, 0, db, now) and group.size == count })
    and every group: List<Text> {
      if can_go(group, 0, db, now) { group.size <= count }
    }
}

pub spec fn is_fewest_missing(count: Int, db: State, now: Moment) -> Bool {
  is_possible_with(count, db, now)
    and every fewer in 0..count { not is_possible_with(fewer, db, now) }
}

// Whether there could be a batch if so many more replies were sent under today's minimum.
pub spec fn is_possible_with(others: Int, db: State, now: Moment) -> Bool {
  any group: List<Text> { can_go(group, others, db, now) }
}

// Whether no ready reply could be added to a batch of this size, alone or with others.
pub spec fn none_can_join(size: Int, db: State, now: Moment) -> Bool {
  every group: List<Text> {
    if can_go(group, size, db, now) { group.is_empty() }
  }
}

// Whether `group` has nobody twice, and nobody who isn't one of `authors`.
pub spec fn is_among(group: [Text], authors: [Text]) -> Bool {
  group.all_distinct(it => it) and every author in group { authors.has(author) }
}

// Whether `going` has everyone from every group that could be a batch.
pub spec fn has_all_who_can_go(going: [Text], db: State, now: Moment) -> Bool {
  every group: List<Text> {
    if can_go(group, 0, db, now) { is_among(group, going) }
  }
}

pub spec fn promised(db: State, author: Str) -> Int {
  db.envelopes.row(author)?.promised_minimum else 0
}

// ## Proofs

pub proof fn no_group_is_larger(authors: [Text]) {
  claim every group: List<Text> {
    if is_among(group, authors) { group.size <= authors.size }
  } by {
    pigeonhole(group, it => it, authors)
  }
}

// Any who could join the batch afterward could have gone with it, as one larger group.
pub proof fn none_is_left_to_join(going: List<Text>, before: State, after: State, now: Moment) {
  require can_go(going, 0, before, now),
    has_all_who_can_go(going, before, now),
    any ready: List<Text> { are_ready(ready, before, now) },
    after.minimum == before.minimum,
    every author: Text {
      if after.is_ready(author, now) {
        before.is_ready(author, now)
          and not going.has(author)
          and promised(after, author) == promised(before, author)
      }
    }

  claim none_can_join(going.size, after, now)

  prove every group: List<Text> {
    if can_go(group, going.size, after, now) { group.is_empty() }
  } by {
    // The two together aren't too long for a List.
    prove every ready: List<Text> {
      if are_ready(ready, before, now) { (group + going).size <= ready.size }
    } by {
      pigeonhole(group + going, it => it, ready)
    }

    prove can_go(group + going, 0, before, now)
  }
}

pub proof fn only_one_is_next(one: NextBatch, other: NextBatch, db: State, now: Moment) {
  require is_next(one, db, now), is_next(other, db, now)
  claim one == other

  prove every these: List<Text> {
    every those: List<Text> {
      if are_ready(these, db, now) and are_ready(those, db, now) { these.size <= those.size }
    }
  } by {
    pigeonhole(these, it => it, those)
  }
}

// Whether two states have the same replies ready, but for a swap of two authors, who may be one.
pub spec fn differ_by_a_swap(here: State, there: State, ann: Text, bo: Text, now: Moment) -> Bool {
  here.minimum == there.minimum
    and here.batches.size() == there.batches.size()
    and are_ready_there(here, there, ann, bo, now)
    and are_ready_there(there, here, ann, bo, now)
}

spec fn are_ready_there(here: State, there: State, ann: Text, bo: Text, now: Moment) -> Bool {
  every author: Text {
    if here.is_ready(author, now) {
      there.is_ready(swapped(author, ann, bo), now)
        and promised(there, swapped(author, ann, bo)) == promised(here, author)
    }
  }
}

spec fn swapped(author: Text, ann: Text, bo: Text) -> Text {
  if author == ann { bo } else if author == bo { ann } else { author }
}

pub proof fn a_swap_is_hidden(here: State, there: State, ann: Text, bo: Text, now: Moment) {
  claim every one: NextBatch {
    every other: NextBatch {
      if differ_by_a_swap(here, there, ann, bo, now)
          and is_next(one, here, now)
          and is_next(other, there, now) {
        one == other
      }
    }
  } by {
    is_no_larger(one, other, here, there, ann, bo, now)
    is_no_larger(other, one, there, here, ann, bo, now)
    as_many_can_go(one, other, here, there, ann, bo, now)
    as_many_can_go(other, one, there, here, ann, bo, now)
  }
}

proof fn is_no_larger(
  one: NextBatch,
  other: NextBatch,
  here: State,
  there: State,
  ann: Text,
  bo: Text,
  now: Moment,
) {
  require is_next(one, here, now),
    is_next(other, there, now),
    here.minimum == there.minimum,
    are_ready_there(here, there, ann, bo, now)
  claim one.ready <= other.ready and one.needed <= other.needed

  prove every these: List<Text> {
    every those: List<Text> {
      if are_ready(these, here, now) and are_ready(those, there, now) { these.size <= those.size }
    }
  } by {
    pigeonhole(these, author => swapped(author, ann, bo), those)
  }
}

proof fn as_many_can_go(
  one: NextBatch,
  other: NextBatch,
  here: State,
  there: State,
  ann: Text,
  bo: Text,
  now: Moment,
) {
  require is_next(one, here, now),
    is_next(other, there, now),
    here.minimum == there.minimum,
    are_ready_there(here, there, ann, bo, now)
  claim one.going <= other.going and one.missing >= other.missing

  // The group that would go has a twin there, and so has the one that's closest to going.
  can_go_there(0, here, there, ann, bo, now)
  can_go_there(one.missing, here, there, ann, bo, now)
}

proof fn can_go_there(others: Int, here: State, there: State, ann: Text, bo: Text, now: Moment) {
  require here.minimum == there.minimum, are_ready_there(here, there, ann, bo, now)
  claim every group: List<Text> {
    if can_go(group, others, here, now) {
      any twin: List<Text> { can_go(twin, others, there, now) and twin.size == group.size }
    }
  } by {
    prove can_go(group.map(author => swapped(author, ann, bo)), others, there, now)
  }
}
