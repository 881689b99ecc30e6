// The list of departments, which admins keep. Nothing here looks at a reply, so nothing that an
// admin is told can depend on who has named one.
import calls
import unicode
import server/backend { Staff }
import ../share/questions { everyone_else, rather_not_say }
import ./state { DepartmentName, State }

pub data Department { key number: Int, name: Text, is_open: Bool }

export query list(_: Staff, db: State) -> List<Department> { all(db) }

export mutation add(_: Staff, edit db: State, name: Text) {
  trimmed = DepartmentName.of(unicode.trim(name))
    else fail calls.invalid("Enter a name of 1 to 40 characters.", field: "name")
  wanted = unicode.name_key(trimmed)
  if wanted == unicode.name_key(everyone_else) or wanted == unicode.name_key(rather_not_say) {
    fail calls.invalid("The app uses that name itself. Choose another.", field: "name")
  }

  if all(db).any(other => unicode.name_key(other.name) == wanted) {
    fail calls.invalid("There's already a department with that name.", field: "name")
  }

  db.departments.insert(db.departments.size() + 1, state.Department {
    name: trimmed,
    is_open: true,
  })
}

// Replies that already name it keep it.
export mutation set_open(_: Staff, edit db: State, number: Int, is_open: Bool) {
  is_found = db.departments.update(number, department => { department.is_open = is_open })
  if not is_found { fail calls.not_found("There's no such department.") }
}

// Gives them in the order that they were added.
pub fn all(db: State) -> List<Department> {
  db.departments.all()
    .to_list()
    .map(((number, saved)) => Department { number, name: saved.name, is_open: saved.is_open })
}

pub fn is_any_open(db: State) -> Bool {
  claim result == any number: Int { db.departments.row(number)?.is_open == true }

  db.departments.all().to_map().any((_, saved) => saved.is_open)
}
