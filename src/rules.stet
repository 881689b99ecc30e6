// The rules that every change has to follow. A change that breaks one saves nothing. Those with a
// `proved require` are also proved for every mutation, including any that's added later.
part of state

pub State is saved_state.Stored {
  keeps_members = true
  keeps_jobs = true
  staff_role = Role.admin.rank()  // The lowest rank for an export that takes `Staff`.

  fn rules(before: State, after: State, edit tx: Tx) {
    // A new table won't compile until it's listed here, so give it a rule.
    State {
      minimum: _,
      time_zone: _,
      names: _,
      envelopes: _,
      answers: _,
      disabled_since: _,
      batches: _,
      departments: _,
    } = after

    is_admin = tx.role >= Role.admin.rank()

    kept_settings = tx.keeps_rule(
      "only an admin can change the settings",
      is_admin or settings_are_unchanged(before, after),
    )
    proved require kept_settings

    kept_list = tx.keeps_rule(
      "only an admin can change the departments",
      after.departments.all_changes(before.departments, (_, _, _) => is_admin),
    )
    proved require kept_list

    kept_departments = tx.keeps_rule(
      "a department is never removed, nor its first name",
      departments_stay(before, after),
    )
    proved require kept_departments

    kept_distinct =
      tx.keeps_rule("no two departments are given the same name", names_differ(before, after))
    proved require kept_distinct

    kept_reserved = tx.keeps_rule(
      "no department is given a blank name, or one of the app's own",
      after.departments.all_new_values(before.departments, it => it.name, is_for_a_department),
    )
    proved require kept_reserved

    kept_author = tx.keeps_rule(
      "only its author can send, change or withdraw a reply",
      is_by_author(before, after, tx.user_id),
    )
    proved require kept_author

    kept_one_batch = tx.keeps_rule(
      "a reply that's in a batch stays in that batch",
      included_replies_stay(before, after),
    )
    proved require kept_one_batch

    kept_opening =
      tx.keeps_rule("an envelope opens just as its day begins", open_on_time(before, after))
    proved require kept_opening

    kept_terms = tx.keeps_rule(
      "an envelope has the terms that its author is shown",
      terms_are_as_shown(before, after),
    )
    proved require kept_terms

    kept_date =
      tx.keeps_rule("no reply is included before its date", none_is_early(before, after, tx.now))
    proved require kept_date

    kept_calendar = tx.keeps_rule(
      "a batch isn't dated before any of its replies",
      dates_are_in_order(before, after),
    )
    proved require kept_calendar

    kept_consent = tx.keeps_rule(
      "no reply is included while its author is disabled",
      authors_could_withdraw(before, after),
    )
    proved require kept_consent

    kept_promise = tx.keeps_rule(
      "a reply's batch is as large as its author was promised",
      promises_are_kept(before, after),
    )
    proved require kept_promise

    kept_deletion = tx.keeps_rule(
      "including a reply deletes its answers",
      included_answers_are_gone(before, after),
    )
    proved require kept_deletion

    kept_batches = tx.keeps_rule("a batch never changes", batches_stay(before, after))
    proved require kept_batches

    kept_minimum = tx.keeps_rule("a batch meets the minimum size", meets_minimum(before, after))
    proved require kept_minimum

    kept_size = tx.keeps_rule(
      "a new batch's size is the number of replies put in it",
      size_is_true(before, after),
    )
    proved require kept_size

    are_totals_right = totals_are_right(before, after)
    tx.guard_rule("a batch's totals are those of its replies", are_totals_right)
    if not tx.skips_proof {
      proved require if before.is_valid() { are_totals_right }
    }

    kept_part_sizes = tx.keeps_rule(
      "a part meets the minimum, and the promise of each reply in it",
      parts_are_large_enough(before, after),
    )
    proved require kept_part_sizes

    kept_sums = tx.keeps_rule("a batch's parts add up to it", parts_add_up(before, after))
    proved require kept_sums

    are_parts_right = parts_are_right(before, after)
    tx.guard_rule("a reply is counted in one part, its own or everyone else's", are_parts_right)
    if not tx.skips_proof {
      proved require if before.is_valid() { are_parts_right }
    }

    kept_everyone = tx.keeps_rule(
      "a batch takes every reply that the promises allow",
      none_is_left_out(before, after, tx.now),
    )
    proved require kept_everyone

    is_officer = tx.role == Role.officer.rank()
    by_officer = after.batches.all_changes(before.batches, (_, _, _) => is_officer)
    kept_officer = tx.keeps_rule("only an officer can release a batch", by_officer)
    proved require kept_officer

    only_includes =
      after.envelopes.all_changes(before.envelopes, (_, _, new_row) => new_row?.batch is not none)
    kept_leavers = tx.keeps_rule(
      "an officer or an admin can't reply",
      only_includes or not (is_officer or is_admin),
    )
    proved require kept_leavers

    only_own_name = after.names.all_changes(before.names, (id, _, _) => id == tx.user_id)
    kept_names =
      tx.keeps_rule("only an admin can set someone else's name", only_own_name or is_admin)
    proved require kept_names

    by_admin = after.disabled_since.all_changes(before.disabled_since, (_, _, _) => is_admin)
    kept_disabling = tx.keeps_rule("only an admin can disable or enable someone", by_admin)
    proved require kept_disabling

    // Without this, a mutation that spoiled the rows would only be stopped when it ran.
    if not tx.skips_proof {
      proved require if before.is_valid() { after.is_valid() }
    }
  }

  fn invariants(before: State, after: State, edit checks: saved_state.Checks) {
    sizes_match = after.envelopes.totals_match(
      before.envelopes,
      key: envelope => envelope.batch else 0,
      amount: times_included,
      totals: after.batches,
      totals_before: before.batches,
      total: batch => batch.totals.replies,
    )
    checks.guard_rule("a batch's size is the number of replies in it", sizes_match)

    are_paired = after.envelopes.all_changes(before.envelopes, (id, _, _) => is_paired(after, id))
      and after.answers.all_changes(before.answers, (id, _, _) => is_paired(after, id))
    checks.guard_rule("a reply has its author's answers just while it's waiting", are_paired)

    batches_exist = after.envelopes.all_changes(before.envelopes, (_, _, new_row) => {
      number = new_row?.batch else return true
      after.batches.has(number)
    })

    checks.guard_rule("a reply's batch exists", batches_exist)

    are_numbered = after.batches.all_changes(before.batches, (number, _, new_row) => {
      new_row is not none and 1 <= number <= after.batches.size()
    })

    checks.guard_rule("batches are numbered from 1, with no gaps", are_numbered)

    // The guards are enough to keep the rows valid, and to refuse a start on any that aren't. The
    // last line covers any part that's added to `is_valid`.
    spec has_passed = before.is_valid() and checks.have_passed()
    proved require if has_passed { after.has_answers_while_waiting() }
    proved require if has_passed { after.has_no_missing_batch() }
    proved require if has_passed { after.has_numbered_batches() }
    proved require if has_passed { after.is_valid() }
  }
}

// What's true of all the saved rows, between any two changes.
pub spec fn State.is_valid(self) -> Bool {
  @has_answers_while_waiting() and @has_no_missing_batch() and @has_numbered_batches()
}

spec fn State.has_answers_while_waiting(self) -> Bool {
  every author: Text {
    if @envelopes.row(author) is some(envelope) and envelope.batch is none {
      @answers.row(author)?.owner == author
    } else {
      @answers.row(author) is none
    }
  }
}

spec fn State.has_no_missing_batch(self) -> Bool {
  every author: Text {
    if @envelopes.row(author)?.batch is some(number) { @batches.row(number) is not none }
  }
}

spec fn State.has_numbered_batches(self) -> Bool {
  every number: Int {
    if @batches.row(number) is not none { 1 <= number <= @batches.size() }
  }
}

pub proof fn new_state_is_valid() { claim State {}.is_valid() }

fn is_paired(saved: State, author: Str) -> Bool {
  if saved.envelopes.get(author) is some(envelope) and envelope.batch is none {
    saved.answers.get(author)?.owner == author
  } else {
    not saved.answers.has(author)
  }
}

fn settings_are_unchanged(before: State, after: State) -> Bool {
  after.minimum == before.minimum and after.time_zone == before.time_zone
}

// Replies and batches refer to them by number, and an older batch shows their first names.
fn departments_stay(before: State, after: State) -> Bool {
  after.departments.all_changes(before.departments, (_, old_row, new_row) => {
    old_row is none or new_row?.first_name() == old_row?.first_name()
  })
}

// This doesn't call departments.stet, so as not to share its mistakes. An earlier version may have
// saved names that match, so it only looks at those that change.
fn names_differ(before: State, after: State) -> Bool {
  after.departments.all_changes(before.departments, (number, old_row, new_row) => {
    named = new_row else return true
    if old_row?.name == named.name { return true }
    wanted = department_names.key(named.name)
    after.departments.all()
      .to_map()
      .all((other, saved) => other == number or department_names.key(saved.name) != wanted)
  })
}

fn is_for_a_department(name: DepartmentName) -> Bool {
  wanted = department_names.key(name)
  not wanted.is_empty()
    and wanted != department_names.key(everyone_else)
    and wanted != department_names.key(rather_not_say)
}

// All that anyone else can do to a reply is put it in a batch, which deletes its answers.
fn is_by_author(before: State, after: State, user_id: Str) -> Bool {
  own_envelopes = after.envelopes.all_changes(before.envelopes, (author, old_row, new_row) => {
    if author == user_id { return true }
    (some(waiting), some(included)) = (old_row, new_row) else return false
    included == Envelope { ..waiting, batch: included.batch }
  })

  own_answers = after.answers.all_changes(before.answers, (author, _, new_row) => {
    author == user_id or (new_row is none and after.envelopes.get(author)?.batch is not none)
  })

  own_envelopes and own_answers
}

fn included_replies_stay(before: State, after: State) -> Bool {
  after.envelopes.all_old_rows(before.envelopes, envelope => envelope.batch is none)
}

// This isn't an invariant, since a newer list of time zones may move the start of a day, and the
// server would then refuse to start. It doesn't call company_time, so as not to share its mistakes.
fn open_on_time(before: State, after: State) -> Bool {
  after.envelopes.all_changes(before.envelopes, (_, _, new_row) => {
    sealed = new_row else return true
    sealed.batch is not none
      or (tzdata.load(sealed.time_zone) is some(zone)
        and sealed.opens_at == zone.start_of_day(sealed.earliest_date))
  })
}

// A new reply gets the company's terms, and one that's changed keeps its own.
fn terms_are_as_shown(before: State, after: State) -> Bool {
  after.envelopes.all_changes(before.envelopes, (_, old_row, new_row) => {
    sealed = new_row else return true
    sealed.batch is not none
      or (sealed.time_zone == (old_row?.time_zone else before.time_zone)
        and sealed.promised_minimum == (old_row?.promised_minimum else before.minimum))
  })
}

fn none_is_early(before: State, after: State, now: Moment) -> Bool {
  after.envelopes.all_changes(before.envelopes, (_, old_row, new_row) => {
    new_row?.batch is none or (old_row is some(waiting) and waiting.opens_at <= now)
  })
}

fn dates_are_in_order(before: State, after: State) -> Bool {
  after.envelopes.all_changes(before.envelopes, (_, old_row, new_row) => {
    number = new_row?.batch else return true
    batch = after.batches.get(number) else return false
    old_row is some(waiting) and waiting.earliest_date <= batch.released_on
  })
}

fn authors_could_withdraw(before: State, after: State) -> Bool {
  after.envelopes.all_changes(before.envelopes, (author, _, new_row) => {
    new_row?.batch is none or not before.disabled_since.has(author)
  })
}

fn none_is_left_out(before: State, after: State, now: Moment) -> Bool {
  after.batches.all_changes(before.batches, (_, _, new_row) => {
    new_row is some(batch) and none_could_join(after, now, batch.totals.replies)
  })
}

// This looks at who is left, so as not to share a mistake with selection.stet.
fn none_could_join(after: State, now: Moment, taken: Size) -> Bool {
  claim result == readiness.none_can_join(taken, after, now)

  left = still_ready(after, now)
  for size in taken + 1..taken + left.size + 1 {
    invariant every group: List<Text> {
      if readiness.can_go(group, taken, after, now) {
        group.is_empty() or taken + group.size >= size
      }
    }

    joining = left.filter(author => allows(after, author, size))
    if taken + joining.size >= max(size, after.minimum) { return false }
    proof readiness.no_group_is_larger(joining)
  }

  proof readiness.no_group_is_larger(left)
  true
}

fn still_ready(after: State, now: Moment) -> List<Text> {
  claim readiness.are_ready(result, after, now)

  opened = after.envelopes.all_by(it => it.waiting).through(now).to_map().keys()
  prove every author: Text { opened.has(author) == after.has_opened(author, now) }
  company_date = company_time.today(after, now)
  opened.filter(
    author => not after.disabled_since.has(author) and not is_for_later(after, author, company_date)
  )
}

fn is_for_later(saved: State, author: Str, day: Date) -> Bool {
  saved.envelopes.get(author) is some(envelope) and envelope.earliest_date > day
}

fn allows(saved: State, author: Str, size: Int) -> Bool {
  saved.envelopes.get(author) is some(envelope) and envelope.promised_minimum <= size
}

fn promises_are_kept(before: State, after: State) -> Bool {
  after.envelopes.all_changes(before.envelopes, (_, old_row, new_row) => {
    number = new_row?.batch else return true
    batch = after.batches.get(number) else return false
    old_row is some(waiting) and batch.totals.replies >= waiting.promised_minimum
  })
}

fn included_answers_are_gone(before: State, after: State) -> Bool {
  after.envelopes.all_changes(before.envelopes, (author, _, new_row) => {
    new_row?.batch is none or not after.answers.has(author)
  })
}

fn batches_stay(before: State, after: State) -> Bool {
  after.batches.all_old_rows(before.batches, _ => false)
}

fn meets_minimum(before: State, after: State) -> Bool {
  after.batches.all_new_values(
    before.batches,
    batch => batch.totals.replies,
    size => size >= before.minimum,
  )
}

fn size_is_true(before: State, after: State) -> Bool {
  next = before.batches.size() + 1
  added = after.envelopes.total_change(before.envelopes, times_included)
  after.envelopes.all_new_values(
    before.envelopes,
    it => it.batch,
    batch => (batch else next) == next,
  )
    and after.batches.all_changes(before.batches, (number, _, _) => number == next)
    and after.batches.total_change(before.batches, batch => batch.totals.replies) == added
}

fn totals_are_right(before: State, after: State) -> Bool {
  after.batches.all_changes(before.batches, (number, _, new_row) => {
    new_row is some(batch)
      and recount.counts_each(batch.totals, before, recount.authors_in(after, number))
  })
}

fn parts_are_large_enough(before: State, after: State) -> Bool {
  meet_minimum = after.batches.all_changes(before.batches, (_, _, new_row) => {
    new_row is some(batch) and batch.parts.all(it => it.totals.replies >= before.minimum)
  })

  meet_promises = after.envelopes.all_changes(before.envelopes, (author, old_row, new_row) => {
    number = new_row?.batch else return true
    (some(waiting), some(batch)) = (old_row, after.batches.get(number)) else return false
    own = recount.part_of(before, author, batch.parts.map(it => it.id()))
    batch.parts.all(it => it.id() != own or it.totals.replies >= waiting.promised_minimum)
  })

  meet_minimum and meet_promises
}

// So subtracting parts from their batch only ever leaves other whole parts.
fn parts_add_up(before: State, after: State) -> Bool {
  after.batches.all_changes(before.batches, (_, _, new_row) => {
    new_row is some(batch) and recount.add_up_to(batch.totals, batch.parts)
  })
}

fn parts_are_right(before: State, after: State) -> Bool {
  after.batches.all_changes(before.batches, (number, _, new_row) => {
    new_row is some(batch)
      and recount.parts_count_each(batch.parts, before, recount.authors_in(after, number))
  })
}
