// What admins do to other people's accounts, including each other's. Nobody can change their own,
// so an admin is always left.
//
// Nothing here sets a password or an address, since whoever can do that can sign in as anyone, and
// read what's private to them. People choose their own passwords, by a link that's mailed to them.
import calls
import server/backend { After, Staff, Tx }
import server/members
import server/password_reset
import ./account
import ./account_mail
import ./roles
import ./roles { Role }
import ./state { database, State, UserName }

// If the role went to whoever joined first, a stranger could take over a new server. If no admin
// can sign in, a new ADMIN_EMAIL adds another, who can then disable the old ones.
pub fn add_first_admin() {
  members.add_admin_from_env_with(
    "ADMIN_EMAIL",
    "ADMIN_PASSWORD",
    database,
    Role.admin.rank(),
    (draft, admin) => { draft.state.names.insert(admin.id, "Admin") },
  )
}

pub data Person {
  key id: Text,
  name: Text,
  email: Text,
  role: Role,
  is_invited: Bool,
  is_disabled: Bool,
  may_change: Bool,
}

export query list(staff: Staff) -> List<Person> {
  database.members().list().items.map(member => Person {
    id: member.id,
    name: account.name_of(database.state(), member.id),
    email: member.name,
    role: roles.with_rank(member.role),
    is_invited: member.invited,
    is_disabled: member.disabled,
    may_change: member.id != staff.id,
  })
}

// Adds a member, and mails them a link. Until they've used it, inviting them again sends a new one.
// Checking the mail settings needs a port, which a transaction can't use. So this returns `After`,
// and Invitation's `save` is the transaction.
export mutation invite(_: Staff, name: UserName, email: Text, role: Role) -> After<Invitation, ()> {
  account_mail.check_can_send()
  After(Invitation { name, email, role })
}

data Invitation { name: UserName, email: Text, role: Role }

Invitation is backend.Change {
  fn save(self, staff: Staff, edit db: State, edit tx: Tx) {
    member = password_reset.invite(edit tx, @email, members.as_staff(staff), database)
    was_invited = db.names.has(member.id)
    if was_invited and member.role != @role.rank() {
      fail calls.invalid(
        "That address has been invited in another role. Cancel that invitation, or use another address.",
        field: "email",
      )
    }

    members.set_role(edit tx, member.id, @role.rank(), members.as_staff(staff), database)
    db.names.put(member.id, @name)
  }
}

// This takes only an id, so that a screen that's out of date can't bring back an old role, or an
// invitation that has been canceled.
export mutation send_new_link(_: Staff, id: Text) -> After<NewLink, ()> {
  account_mail.check_can_send()
  After(NewLink { id })
}

data NewLink { id: Text }

NewLink is backend.Change {
  fn save(self, staff: Staff, edit _db: State, edit tx: Tx) {
    member = tx.members.get(@id) else fail calls.not_found("That invitation has been canceled.")
    _ = password_reset.invite(edit tx, member.name, members.as_staff(staff), database)
  }
}

// Removes someone who hasn't accepted, which ends their link and frees their address.
export mutation withdraw(staff: Staff, edit db: State, edit tx: Tx, id: Text) {
  members.withdraw_invitation(edit tx, id, members.as_staff(staff), database)
  db.names.remove(id)
  db.disabled_since.remove(id)
}

// Moves someone between officer and admin. A leaver who became an officer would know one of the
// replies in a batch, and could no longer withdraw it.
export mutation set_role(staff: Staff, edit _db: State, edit tx: Tx, id: Text, role: Role) {
  member = tx.members.get(id) else fail calls.not_found("That account has been deleted.")
  if role is :leaver or roles.with_rank(member.role) is :leaver {
    fail calls.invalid("A leaver needs an account of their own. Invite them at another address.")
  }

  members.set_role(edit tx, id, role.rank(), members.as_staff(staff), database)
}

// Someone who is disabled is signed out and can't sign in.
export mutation set_disabled(
  staff: Staff,
  edit db: State,
  edit tx: Tx,
  id: Text,
  is_disabled: Bool,
) {
  claim if succeeds { (db.disabled_since.row(id) is not none) == is_disabled }
  claim before members.disable(_, shut_out, _, _) {
    (old tx).members.get(shut_out)?.role != Role.leaver.rank()
  }

  if is_disabled {
    if tx.members.get(id)?.role == Role.leaver.rank() {
      fail calls.invalid("A leaver can't be disabled, since they have to be able to withdraw.")
    }

    members.disable(edit tx, id, members.as_staff(staff), database)
    db.disabled_since.put(id, tx.now)
  } else {
    members.enable(edit tx, id, members.as_staff(staff), database)
    db.disabled_since.remove(id)
  }
}
