// The personnel officer's four calls. selection.stet picks a batch's replies, and unsealing.stet
// turns their answers into totals.
import calls { Seen }
import time { Date }
import server/backend { Now, Tx, User }
import ../share/questions { everyone_else }
import ../share/totals { Totals }
import ./access
import ./company_time
import ./old_data
import ./parts { have_present_names }
import ./readiness
import ./roles { Role }
import ./selection
import ./state { PartId, State }
import ./unsealing

// The department is none for "Everyone else". The name is the one that it had at the release.
pub data Part { department: Int?, name: Text, totals: Totals }

pub data Batch { key number: Int, released_on: Date, totals: Totals, parts: List<Part> }

// A department that has been one of a batch's parts, under its present name.
pub data Followed { key number: Int, name: Text }

pub data NextBatch {
  number: Int,
  ready: Size,
  going: Size,    // how many of those a release would take
  missing: Size,  // the fewest further replies that would make a batch possible
  needed: Int,    // the size that suits them all, which is above `minimum` if one was promised more
  minimum: Int,
}

// Gives the oldest first.
export query released(user: User, db: State) -> List<Batch> {
  claim succeeds == (user.role == Role.officer.rank())
  claim if succeeds {
    result.size == db.batches.size() and every batch in result {
      db.batches.row(batch.number) is some(saved)
        and identical(batch.totals, saved.totals)
        and batch.released_on == saved.released_on
        and are_parts_of(batch.parts, saved, db)
    }
  }

  claim if succeeds {
    every i in 1..result.size { result[i - 1].number < result[i].number }
  }

  access.permit(user, :see_totals)
  db.batches.all().to_list().map(((number, saved)) => Batch {
    number,
    released_on: saved.released_on,
    totals: saved.totals,
    parts: named_parts(db, saved),
  })
}

// Gives them in the order added. Naming any other would say who may be in "Everyone else".
export query followed(user: User, db: State) -> List<Followed> {
  claim succeeds == (user.role == Role.officer.rank())
  claim if succeeds {
    every department in result {
      has_been_a_part(db, :department(department.number))
        and db.departments.row(department.number)?.name == department.name
    }
  }

  access.permit(user, :see_totals)
  ids = Set.of(released_parts(db))
  db.departments.all()
    .to_list()
    .filter(((number, _)) => ids.has(:department(number)))
    .map(((number, saved)) => Followed { number, name: saved.name })
}

export query next(user: User, db: State, now: Now) -> NextBatch {
  claim succeeds == (user.role == Role.officer.rank())
  claim if succeeds { readiness.is_next(result, db, now) }

  access.permit(user, :see_totals)
  next_batch(db, now).0
}

// Puts as many ready replies in a new batch as their promises allow, and returns its number. If the
// officer could pick among them, they could put a stranger with four friends whose answers they
// know.
export mutation release(user: User, edit db: State, edit tx: Tx, seen: Seen<NextBatch>) -> Int {
  spec is_up_to_date = readiness.is_next(seen.value, old db, old tx.now)
  spec has_enough = readiness.is_possible_with(0, old db, old tx.now)
  claim if (old db).is_valid() {
    succeeds == (user.role == Role.officer.rank() and is_up_to_date and has_enough)
  }

  // Nobody else's reply, and no choice of the officer's, holds up those who could go together.
  claim every group: List<Text> {
    if (old db).is_valid()
        and user.role == Role.officer.rank()
        and is_up_to_date
        and readiness.can_go(group, 0, old db, old tx.now) {
      succeeds and every author in group { db.envelopes.row(author)?.batch == result }
    }
  }

  claim if succeeds {
    result == seen.value.number and db.batches.row(result)?.totals.replies == seen.value.going
  }

  claim if succeeds {
    db.batches.row(result)?.released_on == company_time.today(old db, old tx.now)
  }

  claim if succeeds {
    db.batches.row(result) is some(saved) and have_present_names(saved.parts, old db)
  }

  access.permit(user, :release)
  if db.batches.has(seen.value.number) {
    fail calls.invalid("Batch {seen.value.number} has already been released.")
  }

  (batch, authors) = next_batch(db, tx.now)
  prove if is_up_to_date { seen.value == batch } by {
    readiness.only_one_is_next(seen.value, batch, db, tx.now)
  }

  if batch.missing > 0 { fail calls.invalid(too_few(batch)) }
  seen.check_unchanged(
    batch,
    message: "The batch has changed since you saw it. Check it, and try again.",
  )
  unsealing.include(edit db, authors, batch.number, company_time.today(db, tx.now))
  proof readiness.none_is_left_to_join(authors, old db, db, tx.now)
  batch.number
}

// Gives every part of every batch.
fn released_parts(db: State) -> List<PartId> {
  claim every id in result { has_been_a_part(db, id) }

  var ids = List<PartId>()
  for (number, batch) in db.batches.all().to_list() {
    prove db.batches.row(number) is some(saved) and identical(saved, batch)
    ids.append(batch.parts.map(it => it.id()))
  }

  ids
}

fn named_parts(db: State, saved: state.Batch) -> List<Part> {
  claim are_parts_of(result, saved, db)

  if saved.parts.is_empty() { return [named(db, old_data.only_part(saved))] }
  saved.parts.map(part => named(db, part))
}

fn named(db: State, part: state.Part) -> Part {
  name: Text = match part.id() {
    :department(number) => part.name else old_data.name_before_renames(db, number)
    :everyone_else => everyone_else
  }

  Part { department: part.department, name, totals: part.totals }
}

fn too_few(batch: NextBatch) -> Text {
  if batch.needed > batch.minimum {
    "A batch needs {batch.missing.with_noun("more reply", "more replies")}."
  } else {
    "This batch needs {batch.needed} replies, and has only {batch.ready}."
  }
}

// Also returns whose replies would be in it.
fn next_batch(db: State, now: Moment) -> (NextBatch, List<Text>) {
  claim readiness.is_next(result.0, db, now)
  claim result.1.size == result.0.going
  claim if result.0.missing == 0 { readiness.can_go(result.1, 0, db, now) }
  claim readiness.has_all_who_can_go(result.1, db, now)

  ready = selection.ready_authors(db, now)
  going = selection.largest_group(db, ready) else []
  batch = NextBatch {
    number: db.batches.size() + 1,
    ready: ready.size,
    going: going.size,
    missing: selection.fewest_missing(db, ready),
    needed: selection.needed_for(db, ready),
    minimum: db.minimum,
  }

  proof readiness.no_group_is_larger(going)
  (batch, going)
}

// ## What the claims mean

spec fn has_been_a_part(db: State, id: PartId) -> Bool {
  any number: Int {
    db.batches.row(number) is some(batch) and batch.parts.any(it => it.id() == id)
  }
}

spec fn are_parts_of(parts: [Part], saved: state.Batch, db: State) -> Bool {
  if saved.parts.is_empty() {
    parts.size == 1 and shows(parts[0], state.Part { department: none, totals: saved.totals }, db)
  } else {
    parts.size == saved.parts.size and every i, part in saved.parts { shows(parts[i], part, db) }
  }
}

spec fn shows(part: Part, saved: state.Part, db: State) -> Bool {
  part.department == saved.department
    and identical(part.totals, saved.totals)
    and match saved.department {
      some(_) if saved.name is not none => saved.name == part.name
      some(number) => db.departments.row(number)?.first_name() == part.name
      none => part.name == everyone_else
    }
}
