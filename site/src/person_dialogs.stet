// The dialogs in which an officer invites someone, and looks after their account.
import editing { Draft }
import widgets/dialog { Dialog }
import widgets/toasts
import ../../src/people { Person }
import ../../src/phones
import ../../src/roles { Role }
import ./layout { DialogButtons, Field }

pub view InviteDialog(is_admin: Bool, on.close) {
  <Dialog aria-label="Invitation" on.close={on.close()}>
    <form
      on.submit={
        await Server.people.invite(form)
        toasts.show("The invitation is on its way.", kind: :success)
        await on.close()
      }
    >
      <h2>"Invitation"</h2>
      <Field label="Their name" name="name" required autocomplete="off" autofocus/>
      <Field label="Their email" name="email" type="email" required autocomplete="off"/>
      <label>
        "Their role"
        <select name="role">
          for role in Role.all.filter(it => is_admin or it is :volunteer) key role {
            <option value={role}>{role.name}</option>
          }
        </select>
      </label>
      if is_admin {
        <p class="muted">"An admin can demote or disable any other admin, including you."</p>
      }
      <DialogButtons accept="Invite" on.cancel={on.close()}/>
    </form>
  </Dialog>
}

pub view PersonDialog(person: Person, is_admin: Bool, on.close) {
  var draft = Draft.of(person.phone)

  <Dialog aria-label={person.name} on.close={on.close()}>
    <form
      edits={edit @draft}
      key={person.id}
      on.submit={
        await Server.phones.set_for(person.id, form)
        await on.close()
      }
    >
      <hgroup><h2>{person.name}</h2><p>"{person.email} · {person.role.name}"</p></hgroup>
      <Field label="Phone number" type="tel" autocomplete="off" value={edit @draft} autofocus/>
      if person.may_change { <AccountButtons person={person} is_admin={is_admin}/> }
      <DialogButtons accept="Save" on.cancel={on.close()}/>
    </form>
  </Dialog>
}

view AccountButtons(person: Person, is_admin: Bool) {
  <div class="row">
    for role in Role.all.filter(it => is_admin and it != person.role) key role {
      <button type="button" class="small" on.click={await Server.people.set_role(person.id, role)}>
        "Make {role.name}"
      </button>
    }
    <button
      type="button"
      class="small"
      on.click={await Server.people.set_disabled(person.id, not person.is_disabled)}
    >
      if person.is_disabled { "Enable" } else { "Disable" }
    </button>
    if person.is_invited {
      <button type="button" class="small" on.click={await Server.people.withdraw(person.id)}>
        "Withdraw the invitation"
      </button>
    }
  </div>
  <small class="muted">
    "These take effect at once. Disabling someone takes them off their gauges."
  </small>
}
