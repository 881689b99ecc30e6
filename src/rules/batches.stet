// Who may release a batch, and which replies go into it.
part of state

fn keep_batch_rules(before: State, after: State, edit tx: Tx) {
  kept_batches = tx.keeps_rule("a batch never changes", old_batches_stay(before, after))
  proved require kept_batches

  kept_date =
    tx.keeps_rule("no reply is included before its date", none_is_early(before, after, tx.now))
  proved require kept_date

  kept_calendar = tx.keeps_rule(
    "a batch isn't dated before any of its replies",
    dates_are_in_order(before, after),
  )
  proved require kept_calendar

  kept_consent = tx.keeps_rule(
    "no reply is included while its author is disabled",
    authors_could_withdraw(before, after),
  )
  proved require kept_consent

  kept_promise = tx.keeps_rule(
    "a reply's batch is as large as its author was promised",
    promises_are_kept(before, after),
  )
  proved require kept_promise

  kept_deletion =
    tx.keeps_rule("including a reply deletes its answers", included_answers_are_gone(before, after))
  proved require kept_deletion

  kept_minimum = tx.keeps_rule("a batch meets the minimum size", meets_minimum(before, after))
  proved require kept_minimum

  kept_size = tx.keeps_rule(
    "a new batch's size is the number of replies put in it",
    size_is_true(before, after),
  )
  proved require kept_size

  kept_everyone = tx.keeps_rule(
    "a batch takes every reply that the promises allow",
    none_is_left_out(before, after, tx.now),
  )
  proved require kept_everyone

  kept_officer = tx.keeps_rule(
    "only an officer can release a batch",
    is_officer(tx) or batches_are_unchanged(before, after),
  )
  proved require kept_officer
}

fn old_batches_stay(before: State, after: State) -> Bool {
  after.batches.all_old_rows(before.batches, _ => false)
}

fn none_is_early(before: State, after: State, now: Moment) -> Bool {
  after.envelopes.all_changes(before.envelopes, (_, old_row, new_row) => {
    new_row?.batch is none or (old_row is some(waiting) and waiting.opens_at <= now)
  })
}

fn dates_are_in_order(before: State, after: State) -> Bool {
  after.envelopes.all_changes(before.envelopes, (_, old_row, new_row) => {
    number = new_row?.batch else return true
    batch = after.batches.get(number) else return false
    old_row is some(waiting) and waiting.earliest_date <= batch.released_on
  })
}

fn authors_could_withdraw(before: State, after: State) -> Bool {
  after.envelopes.all_changes(before.envelopes, (author, _, new_row) => {
    new_row?.batch is none or not before.disabled_since.has(author)
  })
}

fn promises_are_kept(before: State, after: State) -> Bool {
  after.envelopes.all_changes(before.envelopes, (_, old_row, new_row) => {
    number = new_row?.batch else return true
    batch = after.batches.get(number) else return false
    old_row is some(waiting) and batch.totals.replies >= waiting.promised_minimum
  })
}

fn included_answers_are_gone(before: State, after: State) -> Bool {
  after.envelopes.all_changes(before.envelopes, (author, _, new_row) => {
    new_row?.batch is none or not after.answers.has(author)
  })
}

fn meets_minimum(before: State, after: State) -> Bool {
  after.batches.all_new_values(
    before.batches,
    batch => batch.totals.replies,
    size => size >= before.minimum,
  )
}

fn size_is_true(before: State, after: State) -> Bool {
  next = before.batches.size() + 1
  added = after.envelopes.total_change(before.envelopes, times_included)
  after.envelopes.all_new_values(
    before.envelopes,
    it => it.batch,
    batch => (batch else next) == next,
  )
    and after.batches.all_changes(before.batches, (number, _, _) => number == next)
    and after.batches.total_change(before.batches, batch => batch.totals.replies) == added
}

fn none_is_left_out(before: State, after: State, now: Moment) -> Bool {
  after.batches.all_changes(before.batches, (_, _, new_row) => {
    new_row is some(batch) and none_could_join(after, now, batch.totals.replies)
  })
}

// This looks at who is left, so as not to share a mistake with selection.stet.
fn none_could_join(after: State, now: Moment, taken: Size) -> Bool {
  claim result == readiness.none_can_join(taken, after, now)

  left = still_ready(after, now)
  for size in taken + 1..taken + left.size + 1 {
    invariant every group: List<Text> {
      if readiness.can_go(group, taken, after, now) {
        group.is_empty() or taken + group.size >= size
      }
    }

    joining = left.filter(author => allows(after, author, size))
    if taken + joining.size >= max(size, after.minimum) { return false }
    proof readiness.no_group_is_larger(joining)
  }

  proof readiness.no_group_is_larger(left)
  true
}

fn still_ready(after: State, now: Moment) -> List<Text> {
  claim readiness.are_ready(result, after, now)

  opened = after.envelopes.all_by(it => it.waiting).through(now).to_map().keys()
  prove every author: Text { opened.has(author) == after.has_opened(author, now) }
  company_date = company_time.today(after, now)
  opened.filter(
    author => not after.disabled_since.has(author) and not is_for_later(after, author, company_date)
  )
}

fn is_for_later(saved: State, author: Str, day: Date) -> Bool {
  saved.envelopes.get(author) is some(envelope) and envelope.earliest_date > day
}

fn allows(saved: State, author: Str, size: Int) -> Bool {
  saved.envelopes.get(author) is some(envelope) and envelope.promised_minimum <= size
}

fn batches_are_unchanged(before: State, after: State) -> Bool {
  after.batches.all_changes(before.batches, (_, _, _) => false)
}
