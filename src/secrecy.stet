// Proofs that the queries give nothing away, even by a count or a refusal. Nothing calls these.
import calls { CallError }
import error { Error }
import server/backend { Now, User }
import server/private_rows { Private }
import ./batches
import ./replies
import ./state { Answers, State }

// Whatever a leaver has answered, everyone else gets the same from each query about replies.
pub fn answers_are_hidden(
  edit db: State,
  user: User,
  now: Now,
  author: Str,
  other: Answers,
) -> ProofOnly<Bool> fails nothing {
  claim result

  if user.id == author { return proof_only(true) }
  before = all_shown(db, user, now)
  db.answers.put(author, Private(author, other))
  after = all_shown(db, user, now)
  proof_only(identical(before, after))
}

type Outcome<T> = replied(T) | refused(CallError) | failed(Error)

data AllShown {
  own_reply: Outcome<replies.Standing>,
  next: Outcome<batches.NextBatch>,
  released: Outcome<List<batches.Batch>>,
}

fn all_shown(db: State, user: User, now: Now) -> AllShown {
  AllShown {
    own_reply: outcome(() => replies.mine(user, db, now)),
    next: outcome(() => batches.next(user, db, now)),
    released: outcome(() => batches.released(user, db)),
  }
}

fn outcome<T>(ask: fn() -> T fails CallError | Error) -> Outcome<T> {
  reply = ask() catch failure {
    return match failure {
      CallError(refusal) => :refused(refusal)
      Error(cause) => :failed(cause)
    }
  }

  :replied(reply)
}
