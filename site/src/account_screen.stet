// A user's own account.
import ../../src/account
import ./layout { Field, Shell }
import ./phone_form { OwnPhoneForm }
import ../../src/phones

view AccountScreen() at "/account" in Shell {
  live name = await Server.account.my_name()
  live phone = await Server.phones.mine()
  var is_changed = false

  <title>"Your account"</title>
  <header>
    <hgroup><h1>"Your account"</h1><p>{@name}</p></hgroup>
    <button on.click={Server.sign_out("/")}>"Sign out"</button>
  </header>
  <OwnPhoneForm saved={@phone}/>
  <form
    class="card slim"
    on.submit={
      @is_changed = false
      await Server.account.change_password(form)
      form.reset()
      @is_changed = true
    }
  >
    <Field
      label="Current password"
      name="old_password"
      type="password"
      required
      autocomplete="current-password"
    />
    <Field
      label="New password"
      name="new_password"
      type="password"
      required
      autocomplete="new-password"
    />
    <button>"Change password"</button>
    <p role="status">
      if @is_changed { "Your password has been changed." }
    </p>
  </form>
}
