// The list of departments, which admins keep. Nothing here looks at a reply, so nothing that an
// admin is told can depend on who has named one.
import calls { Seen }
import unicode
import server/backend { Staff }
import ../share/messages { renamed_elsewhere }
import ../share/questions { everyone_else, rather_not_say }
import ./department_names
import ./state { DepartmentName, State }

pub data Department { key number: Int, name: Text, is_open: Bool, times_renamed: Int }

// What a rename begins from. It has a count in place of the name, which may have been changed back.
pub data Naming { number: Int, times_renamed: Int }

export query list(_: Staff, db: State) -> List<Department> { all(db) }

export mutation add(_: Staff, edit db: State, name: Text) {
  checked = free_name(db, name)
  db.departments.insert(db.departments.size() + 1, state.Department {
    name: checked,
    is_open: true,
  })
}

// Batches that have been released keep the name that it had then.
export mutation rename(_: Staff, edit db: State, seen: Seen<Naming>, name: Text) {
  spec was = (old db).departments.row(seen.value.number)
  claim succeeds
    == (was?.times_renamed == seen.value.times_renamed
      and (was?.name == unicode.trim(name)
        or may_be_named(old db, seen.value.number, unicode.trim(name))))
  claim db.departments.differs_only_at((old db).departments, seen.value.number)
    and identical(db, State { ..old db, departments: db.departments })
  claim if succeeds {
    was is some(earlier)
      and db.departments.row(seen.value.number) is some(later)
      and later.name == unicode.trim(name)
      and later.is_open == earlier.is_open
      and if later.name == earlier.name {
        later == earlier
      } else {
        later.times_renamed > earlier.times_renamed
      }
  }

  number = seen.value.number
  saved = db.departments.get(number) else fail calls.not_found("There's no such department.")
  seen.check_unchanged(
    Naming { number, times_renamed: saved.times_renamed },
    message: renamed_elsewhere(saved.name),
  )

  // This comes first, since `free_name` may refuse the present name (see old_data.stet).
  if unicode.trim(name) == saved.name { return }
  checked = free_name(db, name, own_number: number)
  db.departments.put(number, state.Department {
    ..saved,
    name: checked,
    times_renamed: saved.times_renamed + 1,
    added_as: saved.first_name(),
  })
}

// Replies that already name it keep it.
export mutation set_open(_: Staff, edit db: State, number: Int, is_open: Bool) {
  is_found = db.departments.update(number, department => { department.is_open = is_open })
  if not is_found { fail calls.not_found("There's no such department.") }
}

// Gives them in the order that they were added.
pub fn all(db: State) -> List<Department> {
  db.departments.all().to_list().map(((number, saved)) => Department {
    number,
    name: saved.name,
    is_open: saved.is_open,
    times_renamed: saved.times_renamed,
  })
}

pub fn is_any_open(db: State) -> Bool {
  claim result == any number: Int { db.departments.row(number)?.is_open == true }

  db.departments.all().to_map().any((_, saved) => saved.is_open)
}

// Returns the name trimmed. It fails if that's blank or too long, or matches one of the app's own
// names or another department's.
fn free_name(db: State, name: Str, own_number: Int? = none) -> DepartmentName {
  wrong_size = calls.invalid("Enter a name of 1 to 40 characters.", field: "name")
  trimmed = DepartmentName.of(unicode.trim(name)) else fail wrong_size
  wanted = department_names.key(trimmed)
  if wanted.is_empty() { fail wrong_size }
  if wanted == department_names.key(everyone_else)
      or wanted == department_names.key(rather_not_say) {
    fail calls.invalid("The app uses that name itself. Choose another.", field: "name")
  }

  is_taken = db.departments.all()
    .to_map()
    .any((number, other) => number != own_number and department_names.key(other.name) == wanted)
  if is_taken {
    fail calls.invalid("There's already a department with that name.", field: "name")
  }

  trimmed
}

// ## What the claims mean

spec fn may_be_named(db: State, number: Int, name: Str) -> Bool {
  1 <= name.char_count() <= 40
    and not department_names.key(name).is_empty()
    and department_names.key(name) != department_names.key(everyone_else)
    and department_names.key(name) != department_names.key(rather_not_say)
    and every other: Int {
      if other != number and db.departments.row(other) is some(saved) {
        department_names.key(saved.name) != department_names.key(name)
      }
    }
}
