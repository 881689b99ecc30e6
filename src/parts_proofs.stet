// The code goes by the answers that it's handed, and its claims by their authors. These link them.
part of parts

// What split.stet claims of the members is also true of their authors.
proof fn split_suits_authors(db: State, authors: [Text], members: [Member], ids: [PartId]) {
  require members.size == authors.size,
    every i, author in authors {
      members[i].department == recount.answers_of(db, author)?.department
        and members[i].promised == readiness.promised(db, author)
    },
    every member in members { ids.has(split.part_for(member.department, ids)) },
    every id in ids {
      if split.is_large_enough(members, db.minimum) {
        split.is_large_enough(split.in_part(members, ids, id), db.minimum)
      }
    }

  claim every author in authors { ids.has(recount.part_of(db, author, ids)) }
  claim every id in ids {
    if readiness.are_enough(authors, 0, db) {
      readiness.are_enough(recount.in_part(db, authors, ids, id), 0, db)
    }
  }

  // The split and the recount put each reply in the same part, so their parts have the same sizes.
  prove every i, author in authors {
    split.part_for(members[i].department, ids) == recount.part_of(db, author, ids)
  }

  prove every id in ids {
    if readiness.are_enough(authors, 0, db) {
      readiness.are_enough(recount.in_part(db, authors, ids, id), 0, db)
    }
  } by {
    spec group = split.in_part(members, ids, id)
    spec size = recount.in_part(db, authors, ids, id).size
    prove members.count(it => split.part_for(it.department, ids) == id)
      == authors.count(it => recount.part_of(db, it, ids) == id)
    prove group.size == size
    prove every i, author in authors {
      if recount.part_of(db, author, ids) == id {
        group.has(members[i]) and size >= readiness.promised(db, author)
      }
    }
  }
}

// This goes a reply at a time.
proof fn part_has_their_answers(
  db: State,
  authors: [Text],
  replies: [Answers],
  ids: [PartId],
  id: PartId,
) {
  require recount.are_answers_of(replies, db, authors)
  claim recount.are_answers_of(
    replies_in(replies, ids, id),
    db,
    recount.in_part(db, authors, ids, id),
  )

  if authors.is_empty() { return }
  last = authors.size - 1
  part_has_their_answers(db, authors[..last], replies[..last], ids, id)
}
