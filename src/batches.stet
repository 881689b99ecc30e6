// What the personnel officer sees and does.
import calls { Seen }
import time { Date }
import server/backend { Now, Tx, User }
import server/private_rows
import ../share/questions { Reason, WouldReturn, everyone_else }
import ../share/totals { Totals }
import ./access
import ./company_time
import ./readiness
import ./recount
import ./roles { Role }
import ./selection
import ./split { Member }
import ./state { Answers, Envelope, PartId, State }
import ./tally

// The department is none for "Everyone else". The name is the one that it had at the release.
pub data Part { department: Int?, name: Text, totals: Totals }

pub data Batch { key number: Int, released_on: Date, totals: Totals, parts: List<Part> }

// A department that has been one of a batch's parts, under its present name.
pub data Followed { key number: Int, name: Text }

pub data NextBatch {
  number: Int,
  ready: Size,
  going: Size,    // how many of those a release would take
  missing: Size,  // the fewest further replies that would make a batch possible
  needed: Int,    // the size that suits them all, which is above `minimum` if one was promised more
  minimum: Int,
}

// Gives the oldest first.
export query released(user: User, db: State) -> List<Batch> {
  claim succeeds == (user.role == Role.officer.rank())
  claim if succeeds {
    result.size == db.batches.size() and every batch in result {
      db.batches.row(batch.number) is some(saved)
        and identical(batch.totals, saved.totals)
        and batch.released_on == saved.released_on
        and are_parts_of(batch.parts, saved, db)
    }
  }

  claim if succeeds {
    every i in 1..result.size { result[i - 1].number < result[i].number }
  }

  access.permit(user, :see_totals)
  db.batches.all().to_list().map(((number, saved)) => Batch {
    number,
    released_on: saved.released_on,
    totals: saved.totals,
    parts: named_parts(db, saved),
  })
}

// Gives them in the order added. Naming any other would say who may be in "Everyone else".
export query followed(user: User, db: State) -> List<Followed> {
  claim succeeds == (user.role == Role.officer.rank())
  claim if succeeds {
    every department in result {
      has_been_a_part(db, :department(department.number)) and db.departments.row(department.number)?.name == department.name
    }
  }

  access.permit(user, :see_totals)
  ids = Set.of(released_parts(db))
  db.departments.all()
    .to_list()
    .filter(((number, _)) => ids.has(:department(number)))
    .map(((number, saved)) => Followed { number, name: saved.name })
}

export query next(user: User, db: State, now: Now) -> NextBatch {
  claim succeeds == (user.role == Role.officer.rank())
  claim if succeeds { readiness.is_next(result, db, now) }

  access.permit(user, :see_totals)
  next_batch(db, now).0
}

// Puts as many ready replies in a new batch as their promises allow, and returns its number. If the
// officer could pick among them, they could put a stranger with four friends whose answers they
// know.
export mutation release(user: User, edit db: State, edit tx: Tx, seen: Seen<NextBatch>) -> Int {
  spec is_up_to_date = readiness.is_next(seen.value, old db, old tx.now)
  spec has_enough = readiness.is_possible_with(0, old db, old tx.now)
  claim if (old db).is_valid() {
    succeeds == (user.role == Role.officer.rank() and is_up_to_date and has_enough)
  }

  // Nobody else's reply, and no choice of the officer's, holds up those who could go together.
  claim every group: List<Text> {
    if (old db).is_valid()
        and user.role == Role.officer.rank()
        and is_up_to_date
        and readiness.can_go(group, 0, old db, old tx.now) {
      succeeds and every author in group { db.envelopes.row(author)?.batch == result }
    }
  }

  claim if succeeds {
    result == seen.value.number and db.batches.row(result)?.totals.replies == seen.value.going
  }

  claim if succeeds {
    db.batches.row(result)?.released_on == company_time.today(old db, old tx.now)
  }

  claim if succeeds {
    db.batches.row(result) is some(saved) and have_present_names(saved.parts, old db)
  }

  access.permit(user, :release)
  if db.batches.has(seen.value.number) {
    fail calls.invalid("Batch {seen.value.number} has already been released.")
  }

  (batch, authors) = next_batch(db, tx.now)
  prove if is_up_to_date { seen.value == batch } by {
    readiness.only_one_is_next(seen.value, batch, db, tx.now)
  }

  if batch.missing > 0 { fail calls.invalid(too_few(batch)) }
  seen.check_unchanged(
    batch,
    message: "The batch has changed since you saw it. Check it, and try again.",
  )
  include(edit db, authors, batch.number, company_time.today(db, tx.now))
  proof readiness.none_is_left_to_join(authors, old db, db, tx.now)
  batch.number
}

// Gives every part of every batch.
fn released_parts(db: State) -> List<PartId> {
  claim every id in result { has_been_a_part(db, id) }

  var ids = List<PartId>()
  for (number, batch) in db.batches.all().to_list() {
    invariant every id in ids { has_been_a_part(db, id) }

    prove db.batches.row(number) is some(saved) and identical(saved, batch)
    ids.append(batch.parts.map(it => it.id()))
  }

  ids
}

fn named_parts(db: State, saved: state.Batch) -> List<Part> {
  claim are_parts_of(result, saved, db)

  if saved.parts.is_empty() {
    return [Part { department: none, name: everyone_else, totals: saved.totals }]
  }

  saved.parts.map(it => Part {
    department: it.department,
    name: name_at_release(db, it),
    totals: it.totals,
  })
}

fn name_at_release(db: State, part: state.Part) -> Text {
  :department(number) = part.id() else return everyone_else
  if part.name is some(name) { return name }
  db.departments.get(number)?.first_name() else panic("a department is never removed")
}

fn too_few(batch: NextBatch) -> Text {
  if batch.needed > batch.minimum {
    "A batch needs {batch.missing.with_noun("more reply", "more replies")}."
  } else {
    "This batch needs {batch.needed} replies, and has only {batch.ready}."
  }
}

// Also returns whose replies would be in it.
fn next_batch(db: State, now: Moment) -> (NextBatch, List<Text>) {
  claim readiness.is_next(result.0, db, now)
  claim result.1.size == result.0.going
  claim if result.0.missing == 0 { readiness.can_go(result.1, 0, db, now) }
  claim readiness.has_all_who_can_go(result.1, db, now)

  ready = selection.ready_authors(db, now)
  going = selection.largest_group(db, ready) else []
  batch = NextBatch {
    number: db.batches.size() + 1,
    ready: ready.size,
    going: going.size,
    missing: selection.fewest_missing(db, ready),
    needed: selection.needed_for(db, ready),
    minimum: db.minimum,
  }

  proof readiness.no_group_is_larger(going)
  (batch, going)
}

// Saves the totals and the parts of these replies, and deletes their answers. It returns nothing,
// so no answer can reach its caller.
pub fn include(edit db: State, authors: [Text], number: Int, today: Date) {
  proved require authors.all_distinct(it => it)
  claim every author: Text {
    if authors.has(author) {
      (old db).envelopes.row(author) is some(sealed)
        and db.envelopes.row(author) == Envelope { ..sealed, batch: number }
        and db.answers.row(author) is none
    } else {
      identical(db.envelopes.row(author), (old db).envelopes.row(author))
        and identical(db.answers.row(author), (old db).answers.row(author))
    }
  }

  claim db.batches.row(number) is some(saved)
    and saved.released_on == today
    and saved.totals.replies == authors.size
    and recount.add_up_to(saved.totals, saved.parts)
    and if readiness.are_enough(authors, 0, old db) {
      recount.are_large_enough(saved.parts, old db, authors)
    }

  claim db.batches.row(number) is some(saved) and have_present_names(saved.parts, old db)
  claim if (old db).is_valid() { recount.agrees_in_any_order(old db, db, number) }

  totals = totals_of(db, authors)
  spec counted = totals
  parts = parts_of(db, authors)
  spec split_into = parts
  proof recount.parts_add_up(totals, parts, db, authors)
  db.batches.insert(number, state.Batch { released_on: today, totals, parts })
  for done, author in authors {
    invariant db.envelopes.sum_change(old db.envelopes, state.times_included) == some(done)

    envelope = db.envelopes.get(author) else panic("a reply that's ready has an envelope")
    if envelope.batch is not none { panic("a reply that's ready is in no batch") }
    db.envelopes.put(author, Envelope { ..envelope, batch: number })
    db.answers.remove(author)
  }

  // No older envelope has this number, so the rule finds these same authors, in another order.
  prove if (old db).is_valid() { recount.are_in_batch(db, number, authors) }
  prove every found: List<Text> {
    if (old db).is_valid() and recount.are_in_batch(db, number, found) {
      recount.counts_each(counted, old db, found)
        and recount.parts_count_each(split_into, old db, found)
    }
  } by {
    recount.order_is_ignored(counted, old db, authors, found)
    recount.parts_ignore_order(split_into, old db, authors, found)
  }
}

fn parts_of(db: State, authors: [Text]) -> List<state.Part> {
  claim recount.parts_count_each(result, db, authors)
  claim have_present_names(result, db)
  claim if readiness.are_enough(authors, 0, db) { recount.are_large_enough(result, db, authors) }

  ids = choose_parts(db, authors)
  parts = ids.map(id => count_part(db, authors, ids, id))
  prove identical(parts.map(it => it.id()), ids)
  parts
}

fn choose_parts(db: State, authors: [Text]) -> List<PartId> {
  claim result.all_distinct(it => it)
  claim every author in authors { result.has(recount.part_of(db, author, result)) }
  claim every id in result {
    if readiness.are_enough(authors, 0, db) {
      readiness.are_enough(recount.in_part(db, authors, result, id), 0, db)
    }
  }

  members = authors.map(author => member(db, author))
  ids = split.into_parts(members, db.minimum)

  // What split.stet claims of the members is also true of their authors.
  prove every i, author in authors {
    split.part_for(members[i].department, ids) == recount.part_of(db, author, ids)
      and members[i].promised == readiness.promised(db, author)
  }

  prove if readiness.are_enough(authors, 0, db) { split.is_large_enough(members, db.minimum) }
  prove every id in ids {
    if readiness.are_enough(authors, 0, db) {
      readiness.are_enough(recount.in_part(db, authors, ids, id), 0, db)
    }
  } by {
    spec group = split.in_part(members, ids, id)
    spec size = recount.in_part(db, authors, ids, id).size
    prove split.is_large_enough(group, db.minimum)
    prove members.count(it => split.part_for(it.department, ids) == id)
      == authors.count(it => recount.part_of(db, it, ids) == id)
    prove group.size == size
    prove every i, author in authors {
      if recount.part_of(db, author, ids) == id {
        group.has(members[i]) and size >= readiness.promised(db, author)
      }
    }
  }

  ids
}

fn count_part(db: State, authors: [Text], ids: [PartId], id: PartId) -> state.Part {
  claim result.id() == id
  claim if id is :department(number) { result.name == db.departments.row(number)?.name }
  claim recount.counts_each(result.totals, db, recount.in_part(db, authors, ids, id))

  counted =
    authors.filter(author => split.part_for(unseal(db, author).department, ids) == id)
  prove identical(counted, recount.in_part(db, authors, ids, id))
  totals = totals_of(db, counted)
  match id {
    :department(number) => state.Part { department: number, totals, name: db.departments.get(number)?.name }
    :everyone_else => state.Part { department: none, totals }
  }
}

fn member(db: State, author: Str) -> Member {
  envelope = db.envelopes.get(author) else panic("a reply that's ready has an envelope")
  Member { department: unseal(db, author).department, promised: envelope.promised_minimum }
}

fn totals_of(db: State, authors: [Text]) -> Totals {
  claim recount.counts_each(result, db, authors)

  replies = authors.map(author => unseal(db, author))
  prove every i, author in authors { recount.answers_of(db, author) == replies[i] }
  prove every reason: Reason {
    replies.count(it => it.reasons.has(reason)) == recount.choosing(db, authors, reason)
  }

  prove every answer: WouldReturn {
    replies.count(it => it.would_return == answer) == recount.saying(db, authors, answer)
  }

  tally.add_up(replies)
}

fn unseal(db: State, author: Str) -> Answers {
  stored = db.answers.get(author) else panic("a waiting reply has answers")
  stored.read(private_rows.read_as(author)) else panic("answers belong to their author")
}

// ## What the claims mean

spec fn have_present_names(parts: [state.Part], db: State) -> Bool {
  every part in parts {
    if part.id() is :department(number) { part.name == db.departments.row(number)?.name }
  }
}

spec fn has_been_a_part(db: State, id: PartId) -> Bool {
  any number: Int {
    db.batches.row(number) is some(batch) and batch.parts.any(it => it.id() == id)
  }
}

spec fn are_parts_of(parts: [Part], saved: state.Batch, db: State) -> Bool {
  if saved.parts.is_empty() {
    parts.size == 1 and shows(parts[0], state.Part { department: none, totals: saved.totals }, db)
  } else {
    parts.size == saved.parts.size and every i, part in saved.parts { shows(parts[i], part, db) }
  }
}

spec fn shows(part: Part, saved: state.Part, db: State) -> Bool {
  part.department == saved.department
    and identical(part.totals, saved.totals)
    and match saved.department {
      some(_) if saved.name is not none => saved.name == part.name
      some(number) => db.departments.row(number)?.first_name() == part.name
      none => part.name == everyone_else
    }
}
