// The admins' list of accounts. For anyone else the query is refused, and they get the error page.
import fields
import icons { Icon }
import extra/data_table
import widgets/dialog
import widgets/menus { Menu, MenuItem }
import widgets/toasts
import ../../src/people { Person }
import ./invite_dialog { InviteDialog, role_label }
import ./layout { Shell }

// The table searches and filters by the words that are shown.
pub data PersonRow { person: Person, role: Text, status: Text }

pub PersonRow is fields.Fields

fn PersonRow.new(person: Person) -> PersonRow {
  status = if person.is_disabled {
    "Disabled"
  } else if person.is_invited {
    "Invited"
  } else {
    "Active"
  }

  PersonRow { person, role: role_label(person.role), status }
}

view PeopleScreen() at "/people" in Shell {
  live everyone = await Server.people.list()
  var is_inviting = false

  <title>"People"</title>
  <main class="flow">
    <header>
      <hgroup>
        <h1>"People"</h1>
        <p>"Invite each person who is leaving. You won't be told whether they reply."</p>
      </hgroup>
      <button class="primary" on.click={@is_inviting = true}>
        <Icon name={icons.user_plus}/>"Invite"
      </button>
    </header>
    if not @everyone.any(person => person.role is :officer and not person.is_disabled) {
      <div class="alert warning">
        "Invite a personnel officer, since nobody else can release a batch or see its totals."
      </div>
    }
    <PeopleTable everyone={@everyone}/>
  </main>
  if @is_inviting { <InviteDialog on.close={@is_inviting = false}/> }
}

view PeopleTable(everyone: [Person]) {
  live rows = everyone.map(person => PersonRow(person))
  live columns = [
    data_table.column("person.name", "Name"),
    data_table.column("person.email", "Email"),
    data_table.column("role", "Role", filter: true),
    data_table.column("status", "Account", filter: true),
    data_table.actions_column("Actions"),
  ]
  live table = data_table.table(@rows, row => row.person.id, @columns, default_sort: "person.name")

  <data_table.DataTable table={@table} label="People">
    view cell(row, field) {
      match field {
        "status" => <span
          class="status"
          class.success={row.status == "Active"}
          class.warning={row.status == "Invited"}
        >
          {row.status}
        </span>
        "actions" => if has_actions(row.person) { <PersonMenu person={row.person}/> }
        else => "{@table.cell_text(row, field)}"
      }
    }
  </data_table.DataTable>
}

// Once a leaver can sign in, nobody else can do anything to their account.
fn has_actions(person: Person) -> Bool {
  person.may_change and (person.role is not :leaver or person.is_invited or person.is_disabled)
}

view PersonMenu(person: Person) {
  <Menu class="ghost icon" aria-label="Manage {person.email}">
    view label() { <Icon name={icons.ellipsis}/> }
    match person.role {
      :leaver => {}
      :officer => <MenuItem on.click={await Server.people.set_role(person.id, :admin)}>
        "Make an admin"
      </MenuItem>
      :admin => <MenuItem on.click={await Server.people.set_role(person.id, :officer)}>
        "Make an officer"
      </MenuItem>
    }
    if person.is_disabled {
      <MenuItem on.click={await Server.people.set_disabled(person.id, false)}>"Enable"</MenuItem>
    } else if person.is_invited {
      <MenuItem on.click={await invite_again(person)}>"Send a new link"</MenuItem>
      <MenuItem on.click={await Server.people.withdraw(person.id)}>
        "Cancel the invitation"
      </MenuItem>
    } else {
      <MenuItem on.click={await disable(person)}>"Disable…"</MenuItem>
    }
  </Menu>
}

fn invite_again(person: Person) {
  await Server.people.send_new_link(person.id)
  toasts.show("A new link is on its way to {person.email}.", kind: :success)
}

fn disable(person: Person) {
  detail = "They'll be signed out, and won't be able to sign in until you enable them again."
  if await dialog.confirm(
    "Disable {person.name}?",
    detail,
    accept: "Disable",
    is_destructive: true,
  ) {
    await Server.people.set_disabled(person.id, true)
  }
}
