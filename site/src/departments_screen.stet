// Where an admin adds, renames, closes and reopens departments.
import fields
import icons { Icon }
import extra/data_table
import widgets/toasts
import ../../src/departments { Department }
import ./layout { Field, Shell }
import ./rename_dialog { RenameDialog }

pub data DepartmentRow { department: Department, status: Text }

pub DepartmentRow is fields.Fields

view DepartmentsScreen() at "/departments" in Shell {
  live listed = await Server.departments.list()
  var renaming: Int? = none

  <title>"Departments"</title>
  <main class="flow narrow">
    <hgroup>
      <h1>"Departments"</h1>
      <p>
        "While any is open, leavers are asked which is theirs. A closed one can't be picked, but any replies that already name it keep it."
      </p>
    </hgroup>
    <form
      class="card"
      on.submit={
        await Server.departments.add(form)
        form.reset()
      }
    >
      <Field label="New department" name="name" required autocomplete="off"/>
      <small class="muted">"It can be renamed or closed later, but not removed."</small>
      <footer><button class="primary"><Icon name={icons.plus}/>"Add"</button></footer>
    </form>
    <DepartmentTable listed={@listed} on.rename={@renaming = value}/>
  </main>
  if @listed.first_where(it => it.number == @renaming) is some(department) {
    <RenameDialog key={department.number} department={department} on.close={@renaming = none}/>
  }
}

view DepartmentTable(listed: [Department], on.rename: Int) {
  live rows = listed.map(department => DepartmentRow {
    department,
    status: if department.is_open { "Open" } else { "Closed" },
  })

  live columns = [
    data_table.column("department.name", "Name"),
    data_table.column("status", "Status"),
    data_table.actions_column("Actions", width: 190),
  ]
  live table = data_table.table(@rows, row => "{row.department.number}", @columns)

  <data_table.Table table={@table} label="Departments" empty="There are no departments yet.">
    view cell(row, field) {
      match field {
        "department.name" => <span class="name">{row.department.name}</span>
        "status" => <span class="status" class.success={row.department.is_open}>{row.status}</span>
        "actions" => <div class="row">
          <button
            class="small"
            aria-label="Rename {row.department.name}"
            on.click={on.rename(row.department.number)}
          >
            "Rename"
          </button>
          <CloseOrReopen department={row.department}/>
        </div>
        else => "{@table.cell_text(row, field)}"
      }
    }
  </data_table.Table>
  <data_table.Footer table={@table}/>
}

view CloseOrReopen(department: Department) {
  verb = if department.is_open { "Close" } else { "Reopen" }

  <button
    class="small"
    aria-label="{verb} {department.name}"
    on.click={await set_open(department, not department.is_open)}
  >
    {verb}
  </button>
}

fn set_open(department: Department, is_open: Bool) {
  await Server.departments.set_open(department.number, is_open)
  toasts.show(
    "{department.name} has been {if is_open { "reopened" } else { "closed" }}.",
    kind: :success,
  )
}
