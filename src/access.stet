// Who may see and do what. Queries and mutations ask here, and don't test the user themselves.
// Those for admins take `Staff` instead.
import calls
import server/backend { User }
import server/private_rows
import ./roles { Role }
import ./state { Answers, Envelope, State }

pub type Action = reply | see_totals | release

table refusal(role: Role, action: Action) -> Str? {
  :leaver  | :reply      => none
  _        | :reply      => "The questionnaire is only for people who are leaving."
  :officer | _           => none
  _        | :see_totals => "Only a personnel officer can see counts and totals."
  _        | :release    => "Only a personnel officer can release a batch."
}

pub fn permit(user: User, action: Action) {
  claim if action is not :reply { succeeds == (user.role == Role.officer.rank()) }
  claim every role: Role {
    if action is :reply and user.role == role.rank() { succeeds == (role is :leaver) }
  }

  if refusal(roles.with_rank(user.role), action) is some(reason) { fail calls.forbidden(reason) }
}

pub fn own_envelope(db: State, user: User) -> Envelope? {
  permit(user, :reply)
  db.envelopes.get(user.id)
}

pub fn own_answers(db: State, user: User) -> Answers? {
  claim if result is not none { db.answers.row(user.id)?.owner == user.id }

  stored = try db.answers.get(user.id)
  stored.read(private_rows.read_as(user.id))
}
