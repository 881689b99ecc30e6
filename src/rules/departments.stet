// How the list of departments may change.
part of state

fn keep_department_rules(before: State, after: State, edit tx: Tx) {
  kept_list = tx.keeps_rule(
    "only an admin can change the departments",
    is_admin(tx) or departments_are_unchanged(before, after),
  )
  proved require kept_list

  kept_departments = tx.keeps_rule(
    "a department is never removed, nor its first name",
    departments_stay(before, after),
  )
  proved require kept_departments

  kept_distinct =
    tx.keeps_rule("no two departments are given the same name", names_differ(before, after))
  proved require kept_distinct

  kept_reserved = tx.keeps_rule(
    "no department is given a blank name, or one of the app's own",
    names_are_allowed(before, after),
  )
  proved require kept_reserved
}

fn departments_are_unchanged(before: State, after: State) -> Bool {
  after.departments.all_changes(before.departments, (_, _, _) => false)
}

// Replies and batches refer to them by number, and old_data.stet needs their first names.
fn departments_stay(before: State, after: State) -> Bool {
  after.departments.all_changes(before.departments, (_, old_row, new_row) => {
    old_row is none or new_row?.first_name() == old_row?.first_name()
  })
}

// This doesn't call src/departments.stet, so as not to share its mistakes. It only looks at names
// that change (see old_data.stet).
fn names_differ(before: State, after: State) -> Bool {
  after.departments.all_changes(before.departments, (number, old_row, new_row) => {
    named = new_row else return true
    if old_row?.name == named.name { return true }
    wanted = department_names.key(named.name)
    after.departments.all()
      .to_map()
      .all((other, saved) => other == number or department_names.key(saved.name) != wanted)
  })
}

fn names_are_allowed(before: State, after: State) -> Bool {
  after.departments.all_new_values(before.departments, it => it.name, is_for_a_department)
}

fn is_for_a_department(name: DepartmentName) -> Bool {
  wanted = department_names.key(name)
  not wanted.is_empty()
    and wanted != department_names.key(everyone_else)
    and wanted != department_names.key(rather_not_say)
}
