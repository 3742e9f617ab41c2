// The form in which someone keeps their own phone number.
import editing { Draft }
import widgets/toasts
import ../../share/phone { PhoneNumber }
import ../../src/phones
import ./layout { Field }

pub view OwnPhoneForm(saved: PhoneNumber?) {
  var draft = Draft.of(saved)

  <form
    class="card slim"
    edits={edit @draft}
    key={1}
    on.submit={
      await Server.phones.set_mine(form)
      toasts.show("Your phone number has been saved.", kind: :success)
    }
  >
    <Field
      label="Your phone number"
      hint="The duty officer rings this when your gauge needs a reading. Only officers can see it."
      type="tel"
      autocomplete="tel"
      value={edit @draft}
    />
    <button>"Save the number"</button>
  </form>
}
