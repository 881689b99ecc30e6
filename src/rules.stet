// The rules that every change has to follow. A change that breaks one saves nothing. Those with a
// `proved require` are also proved for every mutation, including any that's added later.
part of state

pub State is saved_state.Stored {
  keeps_members = true
  keeps_jobs = true
  staff_role = Role.admin.rank()  // The lowest rank for an export that takes `Staff`.

  fn rules(before: State, after: State, edit tx: Tx) {
    // A new table won't compile until it's listed here, so give it a rule.
    State { minimum: _, time_zone: _, names: _, envelopes: _, answers: _, batches: _ } = after

    admin_rules(before, after, edit tx)
    authorship_rules(before, after, edit tx)
    inclusion_rules(before, after, edit tx)
    batch_rules(before, after, edit tx)
  }

  fn invariants(before: State, after: State, edit checks: saved_state.Checks) {
    sizes_match = after.envelopes.totals_match(
      before.envelopes,
      key: envelope => envelope.batch else 0,
      amount: envelope => if envelope.batch is none { 0 } else { 1 },
      totals: after.batches,
      totals_before: before.batches,
      total: batch => batch.totals.replies,
    )
    kept_sizes = checks.keeps_rule("a batch's size is the number of replies in it", sizes_match)
    proved require kept_sizes
  }
}

fn admin_rules(before: State, after: State, edit tx: Tx) {
  is_admin = tx.role >= Role.admin.rank()
  only_own_name = after.names.all_changes(before.names, (id, _, _) => id == tx.user_id)
  tx.guard_rule("only an admin can set someone else's name", only_own_name or is_admin)

  same_settings = after.minimum == before.minimum and after.time_zone == before.time_zone
  kept_settings = tx.keeps_rule("only an admin can change the settings", same_settings or is_admin)
  proved require kept_settings
}

// All that anyone else can do to a reply is put it in a batch, which deletes its answers.
fn authorship_rules(before: State, after: State, edit tx: Tx) {
  own_envelopes = after.envelopes.all_changes(before.envelopes, (author, was, now) => {
    author == tx.user_id
      or (was is some(waiting)
        and now is some(included)
        and included == Envelope { ..waiting, batch: included.batch })
  })

  own_answers = after.answers.all_changes(before.answers, (author, _, now) => {
    author == tx.user_id or (now is none and after.envelopes.get(author)?.batch is not none)
  })

  kept_own = tx.keeps_rule(
    "only its author can send, change or withdraw a reply",
    own_envelopes and own_answers,
  )
  proved require kept_own
}

fn inclusion_rules(before: State, after: State, edit tx: Tx) {
  stays_put = after.envelopes.all_old_rows(before.envelopes, envelope => envelope.batch is none)
  kept_put = tx.keeps_rule("a reply that's in a batch stays in that batch", stays_put)
  proved require kept_put

  never_early = after.envelopes.all_changes(before.envelopes, (_, was, now) => {
    now?.batch is none or (was is some(waiting) and waiting.opens_at <= tx.now)
  })

  kept_date = tx.keeps_rule("no reply is included before its date", never_early)
  proved require kept_date

  as_promised = after.envelopes.all_changes(before.envelopes, (_, was, now) => {
    number = now?.batch else return true
    was is some(waiting)
      and after.batches.get(number) is some(batch)
      and batch.totals.replies >= waiting.promised_minimum
  })

  kept_promise =
    tx.keeps_rule("a reply's batch is as large as its author was promised", as_promised)
  proved require kept_promise

  is_erased = after.envelopes.all_changes(before.envelopes, (author, _, now) => {
    now?.batch is none or not after.answers.has(author)
  })

  kept_erased = tx.keeps_rule("including a reply deletes its answers", is_erased)
  proved require kept_erased
}

fn batch_rules(before: State, after: State, edit tx: Tx) {
  is_fixed = after.batches.all_old_rows(before.batches, _ => false)
  kept_fixed = tx.keeps_rule("a batch never changes", is_fixed)
  proved require kept_fixed

  is_large_enough = after.batches.all_new_values(
    before.batches,
    batch => batch.totals.replies,
    size => size >= before.minimum,
  )
  kept_minimum = tx.keeps_rule("a batch meets the minimum size", is_large_enough)
  proved require kept_minimum

  by_officer =
    after.batches.all_changes(before.batches, (_, _, _) => tx.role == Role.officer.rank())
  tx.guard_rule("only an officer can release a batch", by_officer)

  adds_up = after.batches.all_changes(before.batches, (number, _, batch) => {
    authors = after.envelopes.all_with_key(it => it.batch, number).keys()
    batch?.totals == tally.add_up(authors.filter_map(author => saved_answers(before, author)))
  })

  tx.guard_rule("a batch's totals are those of its replies", adds_up)
}

fn saved_answers(saved: State, author: Str) -> Answers? {
  stored = try saved.answers.get(author)
  stored.read(private_rows.read_as(author))
}
