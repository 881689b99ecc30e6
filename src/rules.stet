// The rules that every change has to follow. A change that breaks one saves nothing. Those with a
// `proved require` are also proved for every mutation, including any that's added later.
//
// Each subject has a file in rules/, which lists its rules and then defines them in the same order.
// The invariants below are true of the rows themselves, so they're also tested on old data.
part of state

pub State is saved_state.Stored {
  keeps_members = true
  keeps_jobs = true
  staff_role = Role.admin.rank()  // The lowest rank for an export that takes `Staff`.

  fn rules(before: State, after: State, edit tx: Tx) {
    // A new table won't compile until it's listed here, so give it a rule.
    State {
      minimum: _,
      time_zone: _,
      names: _,
      envelopes: _,
      answers: _,
      disabled_since: _,
      batches: _,
      departments: _,
    } = after

    keep_people_rules(before, after, edit tx)
    keep_department_rules(before, after, edit tx)
    keep_reply_rules(before, after, edit tx)
    keep_batch_rules(before, after, edit tx)
    keep_totals_rules(before, after, edit tx)

    // Without this, a mutation that spoiled the rows would only be stopped when it ran.
    if not tx.skips_proof {
      proved require if before.is_valid() { after.is_valid() }
    }
  }

  fn invariants(before: State, after: State, edit checks: saved_state.Checks) {
    sizes_match = after.envelopes.totals_match(
      before.envelopes,
      key: envelope => envelope.batch else 0,
      amount: times_included,
      totals: after.batches,
      totals_before: before.batches,
      total: batch => batch.totals.replies,
    )
    checks.guard_rule("a batch's size is the number of replies in it", sizes_match)

    are_paired = after.envelopes.all_changes(before.envelopes, (id, _, _) => is_paired(after, id))
      and after.answers.all_changes(before.answers, (id, _, _) => is_paired(after, id))
    checks.guard_rule("a reply has its author's answers just while it's waiting", are_paired)

    batches_exist = after.envelopes.all_changes(before.envelopes, (_, _, new_row) => {
      number = new_row?.batch else return true
      after.batches.has(number)
    })

    checks.guard_rule("a reply's batch exists", batches_exist)

    are_numbered = after.batches.all_changes(before.batches, (number, _, new_row) => {
      new_row is not none and 1 <= number <= after.batches.size()
    })

    checks.guard_rule("batches are numbered from 1, with no gaps", are_numbered)

    // The guards are enough to keep the rows valid, and to refuse a start on any that aren't. The
    // last line covers any part that's added to `is_valid`.
    spec has_passed = before.is_valid() and checks.have_passed()
    proved require if has_passed { after.has_answers_while_waiting() }
    proved require if has_passed { after.has_no_missing_batch() }
    proved require if has_passed { after.has_numbered_batches() }
    proved require if has_passed { after.is_valid() }
  }
}

fn is_admin(tx: Tx) -> Bool { tx.role >= Role.admin.rank() }
fn is_officer(tx: Tx) -> Bool { tx.role == Role.officer.rank() }

// What's true of all the saved rows, between any two changes.
pub spec fn State.is_valid(self) -> Bool {
  @has_answers_while_waiting() and @has_no_missing_batch() and @has_numbered_batches()
}

spec fn State.has_answers_while_waiting(self) -> Bool {
  every author: Text {
    if @envelopes.row(author) is some(envelope) and envelope.batch is none {
      @answers.row(author)?.owner == author
    } else {
      @answers.row(author) is none
    }
  }
}

spec fn State.has_no_missing_batch(self) -> Bool {
  every author: Text {
    if @envelopes.row(author)?.batch is some(number) { @batches.row(number) is not none }
  }
}

spec fn State.has_numbered_batches(self) -> Bool {
  every number: Int {
    if @batches.row(number) is not none { 1 <= number <= @batches.size() }
  }
}

pub proof fn new_state_is_valid() { claim State {}.is_valid() }

fn is_paired(saved: State, author: Str) -> Bool {
  if saved.envelopes.get(author) is some(envelope) and envelope.batch is none {
    saved.answers.get(author)?.owner == author
  } else {
    not saved.answers.has(author)
  }
}
