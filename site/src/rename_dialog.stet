import calls { CallError }
import widgets/dialog
import widgets/toasts
import ../../share/messages { renamed_elsewhere }
import ../../src/departments { Department, Naming }
import ./layout { Field }

// This isn't a form that `edits`, which would take in another admin's rename without a word if it
// came before the first keystroke.
pub view RenameDialog(department: Department, on.close) {
  live decision =
    calls.deciding_on(Naming { number: department.number, times_renamed: department.times_renamed })

  <dialog.Dialog aria-label="Rename a department" on.close={on.close()}>
    <form
      data-never-store=""
      on.submit={
        await Server.departments.rename(@decision.seen, form) catch e {
          fail explained(e, department.name)
        }
        toasts.show("The name has been saved.", kind: :success)
        on.close()
      }
    >
      <h2>"Rename {department.name}"</h2>
      <Field label="Name" name="name" value={department.name} autocomplete="off"/>
      <small class="muted">
        "Replies that name it stay with it. Batches that have been released keep the old name."
      </small>
      <footer>
        <button type="button" on.click={on.close()}>"Cancel"</button>
        <button class="primary">"Save"</button>
      </footer>
    </form>
  </dialog.Dialog>
}

// Puts the news of another admin's rename beside the field. If the server sent it, its message may
// have a newer name than the page does.
fn explained(refusal: CallError, shown_name: Str) -> CallError {
  if refusal.code != "changed_elsewhere" { return refusal }
  message = if refusal.status is none { renamed_elsewhere(shown_name) } else { refusal.message }
  CallError { ..refusal, message, field: "name" }
}
