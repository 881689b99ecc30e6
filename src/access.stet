// Who may see and do what. Queries and mutations ask here, and don't test the user themselves.
import server/backend { User }
import server/private_rows
import ./state { Answers, State }

pub fn own_answers(db: State, user: User) -> Answers? {
  claim if result is not none { db.answers.row(user.id)?.owner == user.id }

  stored = try db.answers.get(user.id)
  stored.read(private_rows.read_as(user.id))
}
