// A user's own account.
import editing { Draft }
import ../../src/account { UserName }
import ./layout { Field }
import ./shell { Shell }

view AccountScreen() at "/account" in Shell {
  live me = await Server.account.me()

  <title>"Your account"</title>
  <div class="form-page stack">
    <h1>"Your account"</h1>
    if @me.may_manage and UserName.of(@me.name) is some(name) { <NameForm name={name}/> }
    <PasswordForm/>
  </div>
}

view NameForm(name: UserName) {
  var draft = Draft.of(name)

  <form class="card" edits={edit @draft} key={1} on.submit={await Server.account.rename(form)}>
    <Field label="Your name" value={edit @draft} required autocomplete="name"/>
    <footer><button>"Change name"</button></footer>
  </form>
}

view PasswordForm() {
  var is_changed = false

  <form
    class="card"
    on.submit={
      @is_changed = false
      await Server.account.change_password(form)
      form.reset()
      @is_changed = true
    }
  >
    <Field
      label="Current password"
      name="old_password"
      type="password"
      required
      autocomplete="current-password"
    />
    <Field
      label="New password"
      name="new_password"
      type="password"
      required
      autocomplete="new-password"
    />
    <p role="status">
      if @is_changed { "Your password has been changed." }
    </p>
    <footer><button>"Change password"</button></footer>
  </form>
}
