// What earlier versions of the app saved, and how it's read today. It's never converted, so each of
// these has to keep working. old_data.tests starts the server on the last three.
//
// - Disabled leavers. An admin could once disable a leaver, so `disabled_since` may have some. They
//   can't sign in to withdraw, so no batch takes their reply until an admin enables them.
//
// - Batches with no parts, from before there were departments. Such a batch is all "Everyone else",
//   and the replies that were waiting then count as "Rather not say".
//
// - Parts with no name, from before a department could be renamed. Each then had the name that it
//   was added with, so a rename keeps that in `added_as`, and a rule stops it from changing.
//
// - Names that clash, from before spacing and invisible characters were ignored. Such a name may be
//   blank, or match another or one of the app's own. So the rules only test a name as it's given,
//   and a rename accepts the present name before it tests anything.
import ./state { Batch, DepartmentName, Part, State }

pub fn is_held_back(db: State, author: Str) -> Bool { db.disabled_since.has(author) }

// Stands in for the parts of a batch that has none.
pub fn only_part(batch: Batch) -> Part { Part { department: none, totals: batch.totals } }

// Stands in for the name of a part that has none.
pub fn name_before_renames(db: State, department: Int) -> DepartmentName {
  db.departments.get(department)?.first_name() else panic("a department is never removed")
}
