import widgets/dialog
import ../../src/people
import ../../src/roles { Role }
import ./layout { Field }
import ./people_screen { role_title }

pub view InviteDialog(is_admin: Bool, on.close) {
  live offered = Role.all.filter(role => role is :member or (is_admin and role is not :waiting))

  <dialog.Dialog aria-label="Invite someone" on.close={on.close()}>
    <form
      on.submit={
        await Server.people.invite(form)
        await on.close()
      }
    >
      <h2>"Invite someone"</h2>
      <p class="muted">"We'll email them a link to choose a password."</p>
      <Field label="Their name" name="name" required autocomplete="off"/>
      <Field label="Their email" name="email" type="email" required autocomplete="off"/>
      <label>
        "Their role"
        <select name="role">
          for role in @offered key role { <option value={role}>{role_title(role)}</option> }
        </select>
      </label>
      if is_admin {
        <p class="muted">"An admin can demote or disable any other admin, including you."</p>
      }
      <footer>
        <button class="primary">"Invite"</button>
        <button type="button" on.click={on.close()}>"Cancel"</button>
      </footer>
    </form>
  </dialog.Dialog>
}
