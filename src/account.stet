// Signing in, and a user's own account. Nobody can join by themselves, or an officer could fill a
// batch with made-up leavers.
import server/backend { Now, Password, Session, User }
import ./roles
import ./roles { Role }
import ./state { database, State }

pub fn name_of(db: State, user_id: Str) -> Text { db.names.get(user_id) else "" }

pub data Profile { name: Text, role: Role }

export query profile(user: User, db: State) -> Profile {
  Profile { name: name_of(db, user.id), role: roles.with_rank(user.role) }
}

// How long the caller's sign-in still lasts, rounded up. An exact time would change whenever the
// query ran, and so could tell a page that follows it when someone else saves.
export query minutes_left(user: User, now: Now) -> Int {
  sessions = database.members().list_sessions(user.actor())
  current = sessions.first_where(it => it.is_current) else return 0
  ends_at = current.started_at + state.store_options.members.lifetime
  (ends_at - now).ms().ceil_div(1m.ms())
}

export mutation sign_in(edit session: Session, email: Text, password: Password) by anyone {
  safe to repeat

  backend.sign_in(edit session, email, password, database)
}

export mutation change_password(
  edit session: Session,
  user: User,
  old_password: Password,
  new_password: Password,
) {
  backend.change_password(edit session, user, old_password, new_password, database, (_, _) => {})
}
