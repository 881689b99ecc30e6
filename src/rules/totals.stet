// What a new batch's totals and parts say of its replies.
part of state

fn keep_totals_rules(before: State, after: State, edit tx: Tx) {
  kept_part_sizes = tx.keeps_rule(
    "a part meets the minimum, and the promise of each reply in it",
    parts_are_large_enough(before, after),
  )
  proved require kept_part_sizes

  kept_sums = tx.keeps_rule("a batch's parts add up to it", parts_add_up(before, after))
  proved require kept_sums

  // These two look up a batch's replies by its number, so they're only true if no older reply has
  // that number, which `is_valid` says. `keeps_rule` would ask for a proof from any rows at all.
  // So they're guarded, and then proved for valid rows. `skips_proof` is only true in the tests
  // that break a rule on purpose, since package.stet forbids `skip_proof`.
  are_totals_right = totals_are_right(before, after)
  tx.guard_rule("a batch's totals are those of its replies", are_totals_right)
  are_parts_right = parts_are_right(before, after)
  tx.guard_rule("a reply is counted in one part, its own or everyone else's", are_parts_right)
  if not tx.skips_proof {
    proved require if before.is_valid() { are_totals_right }
    proved require if before.is_valid() { are_parts_right }
  }
}

fn parts_are_large_enough(before: State, after: State) -> Bool {
  meet_minimum = after.batches.all_changes(before.batches, (_, _, new_row) => {
    new_row is some(batch) and batch.parts.all(it => it.totals.replies >= before.minimum)
  })

  meet_promises = after.envelopes.all_changes(before.envelopes, (author, old_row, new_row) => {
    number = new_row?.batch else return true
    (some(waiting), some(batch)) = (old_row, after.batches.get(number)) else return false
    own = recount.part_of(before, author, batch.parts.map(it => it.id()))
    batch.parts.all(it => it.id() != own or it.totals.replies >= waiting.promised_minimum)
  })

  meet_minimum and meet_promises
}

// So subtracting parts from their batch only ever leaves other whole parts.
fn parts_add_up(before: State, after: State) -> Bool {
  after.batches.all_changes(before.batches, (_, _, new_row) => {
    new_row is some(batch) and recount.add_up_to(batch.totals, batch.parts)
  })
}

fn totals_are_right(before: State, after: State) -> Bool {
  after.batches.all_changes(before.batches, (number, _, new_row) => {
    new_row is some(batch)
      and recount.counts_each(batch.totals, before, recount.authors_in(after, number))
  })
}

fn parts_are_right(before: State, after: State) -> Bool {
  after.batches.all_changes(before.batches, (number, _, new_row) => {
    new_row is some(batch)
      and recount.parts_count_each(batch.parts, before, recount.authors_in(after, number))
  })
}
