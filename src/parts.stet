// Counts a batch's parts. This is handed the answers, and can't open any itself.
part parts_proofs

import server/private_rows
import ./readiness
import ./recount
import ./split { Member }
import ./state { Answers, Part, PartId, State }
import ./tally

// `replies` has these authors' answers, in the same order.
pub fn count_parts(db: State, authors: [Text], replies: [Answers]) -> List<Part> {
  proved require recount.are_answers_of(replies, db, authors)
  claim never uses private_rows.read_as
  claim recount.parts_count_each(result, db, authors)
  claim have_present_names(result, db)
  claim if readiness.are_enough(authors, 0, db) { recount.are_large_enough(result, db, authors) }

  ids = choose_parts(db, authors, replies)
  parts = ids.map(id => count_part(db, replies, ids, id))
  prove identical(parts.map(it => it.id()), ids)
  prove every part in parts {
    recount.counts_each(part.totals, db, recount.in_part(db, authors, ids, part.id()))
  } by {
    part_has_their_answers(db, authors, replies, ids, part.id())
    recount.same_counts(
      replies_in(replies, ids, part.id()),
      db,
      recount.in_part(db, authors, ids, part.id()),
    )
  }

  parts
}

fn choose_parts(db: State, authors: [Text], replies: [Answers]) -> List<PartId> {
  proved require recount.are_answers_of(replies, db, authors)
  claim result.all_distinct(it => it)
  claim every author in authors { result.has(recount.part_of(db, author, result)) }
  claim every id in result {
    if readiness.are_enough(authors, 0, db) {
      readiness.are_enough(recount.in_part(db, authors, result, id), 0, db)
    }
  }

  members = List.filled_by(authors.size, i => member(db, authors[i], replies[i]))
  ids = split.into_parts(members, db.minimum)
  proof split_suits_authors(db, authors, members, ids)
  ids
}

fn member(db: State, author: Str, answers: Answers) -> Member {
  envelope = db.envelopes.get(author) else panic("a reply that's ready has an envelope")
  Member { department: answers.department, promised: envelope.promised_minimum }
}

fn count_part(db: State, replies: [Answers], ids: [PartId], id: PartId) -> Part {
  claim result.id() == id
  claim if id is :department(number) { result.name == db.departments.row(number)?.name }

  totals = tally.add_up(replies_in(replies, ids, id))
  match id {
    :department(number) => Part {
      department: number,
      totals,
      name: db.departments.get(number)?.name,
    }
    :everyone_else => Part { department: none, totals }
  }
}

fn replies_in(replies: [Answers], ids: [PartId], id: PartId) -> List<Answers> {
  replies.filter(it => split.part_for(it.department, ids) == id)
}

// ## What the claims mean

pub spec fn have_present_names(parts: [Part], db: State) -> Bool {
  every part in parts {
    if part.id() is :department(number) { part.name == db.departments.row(number)?.name }
  }
}
