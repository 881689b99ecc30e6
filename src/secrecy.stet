// Proofs that the exports give nothing away, even by a count or a refusal. Nothing calls these.
import calls { CallError, Edit, Seen }
import error { Error }
import server/backend { Now, Staff, Tx, User }
import server/private_rows { Private }
import ./batches { NextBatch }
import ./departments { Department, Naming }
import ./readiness
import ./replies { Reply, Terms }
import ./state { Answers, State }

// Whatever a leaver has answered, and whichever department they've named, everyone else gets the
// same from each query about replies.
pub fn answers_are_hidden(
  edit db: State,
  user: User,
  now: Now,
  author: Str,
  other: Answers,
) -> ProofOnly<Bool> fails nothing {
  claim result

  if user.id == author { return proof_only(true) }
  before = all_shown(db, user, now)
  db.answers.put(author, Private(author, other))
  after = all_shown(db, user, now)
  proof_only(identical(before, after))
}

pub type LeaverCall = send(Seen<Terms>, Reply) | change(Seen<Terms>, Edit<Reply>) | withdraw

// Nobody else can tell that a reply was sent, changed or withdrawn, while its date hasn't come.
pub fn early_reply_is_hidden(
  db: State,
  edit tx: Tx,
  author: User,
  call: LeaverCall,
  user: User,
  now: Now,
) -> ProofOnly<Bool> fails nothing {
  claim result

  after = after_call(db, edit tx, author, call) else return proof_only(true)
  if user.id == author.id { return proof_only(true) }
  (shown_before, shown_after) = (all_shown(db, user, now), all_shown(after, user, now))
  spec is_early = not db.is_due(author.id, now) and not after.is_due(author.id, now)
  prove if is_early {
    readiness.differ_by_a_swap(db, after, author.id, author.id, now)
  }

  proof readiness.a_swap_is_hidden(db, after, author.id, author.id, now)
  proof_only(if is_early { identical(shown_before, shown_after) })
}

// Nobody else can tell which of two leavers replied, or what they said, even once the reply is
// ready. That's false if just one of them is disabled (see old_data.stet).
pub fn author_is_hidden(
  db: State,
  edit tx: Tx,
  ann: User,
  bo: User,
  terms: Seen<Terms>,
  anns_reply: Reply,
  bos_reply: Reply,
  user: User,
  now: Now,
) -> ProofOnly<Bool> fails nothing {
  claim result

  if user.id == ann.id
      or user.id == bo.id
      or anns_reply.earliest_date != bos_reply.earliest_date
      or db.disabled_since.has(ann.id) != db.disabled_since.has(bo.id) {
    return proof_only(true)
  }

  by_ann = after_call(db, edit tx, ann, :send(terms, anns_reply)) else return proof_only(true)
  by_bo = after_call(db, edit tx, bo, :send(terms, bos_reply)) else return proof_only(true)
  (if_ann, if_bo) = (all_shown(by_ann, user, now), all_shown(by_bo, user, now))
  prove by_ann.envelopes.row(ann.id) == by_bo.envelopes.row(bo.id)
  prove readiness.differ_by_a_swap(by_ann, by_bo, ann.id, bo.id, now)
  proof readiness.a_swap_is_hidden(by_ann, by_bo, ann.id, bo.id, now)
  prove identical(if_ann.own_reply, if_bo.own_reply)
  proof_only(identical(if_ann, if_bo))
}

// The answer to a release, even a refusal, depends only on what the officer is already shown.
pub fn release_tells_no_more(
  edit here: State,
  edit there: State,
  edit tx: Tx,
  user: User,
  shown: NextBatch,
  seen: Seen<NextBatch>,
) -> ProofOnly<Bool> fails nothing {
  claim result

  spec look_alike = identical(here.batches, there.batches)
    and readiness.is_next(shown, here, tx.now)
    and readiness.is_next(shown, there, tx.now)
  prove every other: NextBatch {
    if look_alike and readiness.is_next(other, here, tx.now) { other == shown }
  } by {
    readiness.only_one_is_next(other, shown, here, tx.now)
  }

  prove every other: NextBatch {
    if look_alike and readiness.is_next(other, there, tx.now) { other == shown }
  } by {
    readiness.only_one_is_next(other, shown, there, tx.now)
  }

  told_here = outcome(() => batches.release(user, edit here, edit tx, seen))
  told_there = outcome(() => batches.release(user, edit there, edit tx, seen))
  proof_only(if look_alike { identical(told_here, told_there) })
}

// The answer to a leaver's call, even a refusal, depends only on the settings, the list of
// departments and their own reply.
pub fn own_call_tells_no_more(
  edit here: State,
  edit there: State,
  edit tx: Tx,
  user: User,
  call: LeaverCall,
) -> ProofOnly<Bool> fails nothing {
  claim result

  spec look_alike = here.minimum == there.minimum
    and here.time_zone == there.time_zone
    and identical(here.departments, there.departments)
    and identical(here.envelopes.row(user.id), there.envelopes.row(user.id))
    and identical(here.answers.row(user.id), there.answers.row(user.id))
  told_here = outcome(() => make_call(edit here, edit tx, user, call))
  told_there = outcome(() => make_call(edit there, edit tx, user, call))
  proof_only(if look_alike { identical(told_here, told_there) })
}

pub type AdminCall = list | add(Text) | rename(Seen<Naming>, Text) | set_open(Int, Bool)

// What an admin is told about departments, even by a refusal, depends only on their list.
pub fn list_tells_no_more(
  edit here: State,
  edit there: State,
  admin: Staff,
  call: AdminCall,
) -> ProofOnly<Bool> fails nothing {
  claim result

  spec look_alike = identical(here.departments, there.departments)
  told_here = outcome(() => list_after(edit here, admin, call))
  told_there = outcome(() => list_after(edit there, admin, call))
  prove if look_alike { identical(told_here, told_there) } by { cases call }
  proof_only(if look_alike { identical(told_here, told_there) })
}

// The released batches read just the same after a rename, so they don't even tell of one.
pub fn rename_changes_no_batch(
  edit db: State,
  admin: Staff,
  seen: Seen<Naming>,
  name: Text,
  user: User,
) -> ProofOnly<Bool> fails nothing {
  claim result

  before = outcome(() => batches.released(user, db))
  departments.rename(admin, edit db, seen, name) catch _ { return proof_only(true) }
  after = outcome(() => batches.released(user, db))
  proof_only(identical(before, after))
}

fn list_after(edit db: State, admin: Staff, call: AdminCall) -> List<Department> {
  match call {
    :list => {}
    :add(name) => departments.add(admin, edit db, name)
    :rename(seen, name) => departments.rename(admin, edit db, seen, name)
    :set_open(number, is_open) => departments.set_open(admin, edit db, number, is_open)
  }

  departments.list(admin, db)
}

fn make_call(edit db: State, edit tx: Tx, author: User, call: LeaverCall) -> Reply? {
  match call {
    :send(terms, reply) => replies.send(author, edit db, edit tx, terms, reply)
    :change(terms, edited) => return replies.change(author, edit db, edit tx, terms, edited)
    :withdraw => replies.withdraw(author, edit db)
  }

  none
}

// Returns none if the call is refused, since nothing is saved then.
fn after_call(db: State, edit tx: Tx, author: User, call: LeaverCall) -> State? {
  // A leaver's call copies nothing to where another query could show it.
  claim if result is some(saved) {
    saved.envelopes.differs_only_at(db.envelopes, author.id)
      and saved.answers.differs_only_at(db.answers, author.id)
      and identical(State { ..saved, envelopes: db.envelopes, answers: db.answers }, db)
  }

  var after = copy db
  _ = make_call(edit after, edit tx, author, call) catch _ { return none }
  after
}

type Outcome<T> = replied(T) | refused(CallError) | failed(Error)

data AllShown {
  own_reply: Outcome<replies.Standing>,
  next: Outcome<NextBatch>,
  released: Outcome<List<batches.Batch>>,
  followed: Outcome<List<batches.Followed>>,
}

fn all_shown(db: State, user: User, now: Now) -> AllShown {
  AllShown {
    own_reply: outcome(() => replies.mine(user, db, now)),
    next: outcome(() => batches.next(user, db, now)),
    released: outcome(() => batches.released(user, db)),
    followed: outcome(() => batches.followed(user, db)),
  }
}

fn outcome<T>(ask: fn() -> T fails CallError | Error) -> Outcome<T> {
  reply = ask() catch failure {
    return match failure {
      CallError(refusal) => :refused(refusal)
      Error(cause) => :failed(cause)
    }
  }

  :replied(reply)
}
