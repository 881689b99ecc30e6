import widgets/dialog
import widgets/toasts
import ../../src/people
import ../../src/roles { Role }
import ./layout { Field }

pub table role_label(role: Role) -> Str {
  :leaver  => "Leaver"
  :officer => "Personnel officer"
  :admin   => "Admin"
}

table role_hint(role: Role) -> Str {
  :leaver  => "Answers the questionnaire. Use an address that they'll keep after leaving, and that the company can't read."
  :officer => "Releases batches and sees their totals."
  :admin   => "Manages settings and accounts, including yours. Sees no replies or totals."
}

pub view InviteDialog(on.close) {
  <dialog.Dialog aria-label="Invite someone" on.close={on.close()}>
    <form
      on.submit={
        // allow(unchecked-edit): the form only suggests a role, and shows nothing that's saved.
        await Server.people.invite(form)
        toasts.show("The invitation is on its way.", kind: :success)
        form.reset()
        on.close()
      }
    >
      <h2>"Invite someone"</h2>
      <Field label="Their name" name="name" required autocomplete="off"/>
      <Field label="Their email" name="email" type="email" required autocomplete="off"/>
      <fieldset name="role">
        <legend>"Their role"</legend>
        for role in Role.all {
          <label>
            <input
              type="radio"
              name="role"
              aria-label={role_label(role)}
              value={role}
              checked={role is :leaver}
            />
            <span>{role_label(role)} <small>{role_hint(role)}</small></span>
          </label>
        }
      </fieldset>
      <footer>
        <button type="button" on.click={on.close()}>"Cancel"</button>
        <button class="primary">"Send invitation"</button>
      </footer>
    </form>
  </dialog.Dialog>
}
