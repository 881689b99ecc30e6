// How a reply may be sent, changed and withdrawn.
part of state

fn keep_reply_rules(before: State, after: State, edit tx: Tx) {
  kept_author = tx.keeps_rule(
    "only its author can send, change or withdraw a reply",
    is_by_author(before, after, tx.user_id),
  )
  proved require kept_author

  kept_leavers = tx.keeps_rule(
    "an officer or an admin can't reply",
    only_includes(before, after) or not (is_officer(tx) or is_admin(tx)),
  )
  proved require kept_leavers

  kept_one_batch = tx.keeps_rule(
    "a reply that's in a batch stays in that batch",
    included_replies_stay(before, after),
  )
  proved require kept_one_batch

  kept_opening =
    tx.keeps_rule("an envelope opens just as its day begins", open_on_time(before, after))
  proved require kept_opening

  kept_terms = tx.keeps_rule(
    "an envelope has the terms that its author is shown",
    terms_are_as_shown(before, after),
  )
  proved require kept_terms
}

// All that anyone else can do to a reply is put it in a batch, which deletes its answers.
fn is_by_author(before: State, after: State, user_id: Str) -> Bool {
  own_envelopes = after.envelopes.all_changes(before.envelopes, (author, old_row, new_row) => {
    if author == user_id { return true }
    (some(waiting), some(included)) = (old_row, new_row) else return false
    included == Envelope { ..waiting, batch: included.batch }
  })

  own_answers = after.answers.all_changes(before.answers, (author, _, new_row) => {
    author == user_id or (new_row is none and after.envelopes.get(author)?.batch is not none)
  })

  own_envelopes and own_answers
}

fn only_includes(before: State, after: State) -> Bool {
  after.envelopes.all_changes(before.envelopes, (_, _, new_row) => new_row?.batch is not none)
}

fn included_replies_stay(before: State, after: State) -> Bool {
  after.envelopes.all_old_rows(before.envelopes, envelope => envelope.batch is none)
}

// This isn't an invariant, since a newer list of time zones may move the start of a day, and the
// server would then refuse to start. It doesn't call company_time, so as not to share its mistakes.
fn open_on_time(before: State, after: State) -> Bool {
  after.envelopes.all_changes(before.envelopes, (_, _, new_row) => {
    sealed = new_row else return true
    sealed.batch is not none
      or (tzdata.load(sealed.time_zone) is some(zone)
        and sealed.opens_at == zone.start_of_day(sealed.earliest_date))
  })
}

// A new reply gets the company's terms, and one that's changed keeps its own.
fn terms_are_as_shown(before: State, after: State) -> Bool {
  after.envelopes.all_changes(before.envelopes, (_, old_row, new_row) => {
    sealed = new_row else return true
    sealed.batch is not none
      or (sealed.time_zone == (old_row?.time_zone else before.time_zone)
        and sealed.promised_minimum == (old_row?.promised_minimum else before.minimum))
  })
}
