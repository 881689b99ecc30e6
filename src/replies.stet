// A leaver's own reply.
import server/backend { User }
import ../share/questions { Reasons, WouldReturn }
import ./access
import ./state { State }

pub data Reply { reasons: Reasons, would_return: WouldReturn }

export query mine(user: User, db: State) -> Reply? {
  answers = try access.own_answers(db, user)
  Reply { reasons: answers.reasons, would_return: answers.would_return }
}
