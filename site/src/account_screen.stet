// A user's own account.
import ../../src/account
import ../../src/guests
import ./layout { Field, FormLayout }

view AccountScreen() at "/account" in FormLayout {
  live is_staff = await Server.account.is_staff()
  live is_guest = await Server.guests.is_guest()

  <title>"Your account"</title>
  <nav class="row">
    <a href="/">"Back"</a>
    if @is_staff { <a href="/people">"People"</a> }
  </nav>
  <h1>"Your account"</h1>
  if @is_guest {
    <p>
      "You're playing as a guest, so your games belong to this browser. To play from any device, sign out and create an account, which starts with no games."
    </p>
  } else {
    <PasswordForm/>
  }
}

view PasswordForm() {
  var is_changed = false

  <form
    class="card"
    on.submit={
      @is_changed = false
      await Server.account.change_password(form)
      form.reset()
      @is_changed = true
    }
  >
    <Field
      label="Current password"
      name="old_password"
      type="password"
      required
      autocomplete="current-password"
    />
    <Field
      label="New password"
      name="new_password"
      type="password"
      required
      autocomplete="new-password"
    />
    <button class="primary">"Change password"</button>
    <p role="status">
      if @is_changed { "Your password has been changed." }
    </p>
  </form>
}
