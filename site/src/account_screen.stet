// A user's own account.
import editing { Draft }
import widgets/toasts
import ../../src/account
import ../../src/nudges
import ./layout { Field, Shell }

view AccountScreen() at "/account" in Shell {
  live name = await Server.account.my_name()
  live wants_mail = await Server.nudges.are_wanted()

  <title>"Your account"</title>
  <h1>"Your account"</h1>
  <div class="columns account">
    <MailCard wants_mail={@wants_mail}/>
    <NameForm name={@name}/>
    <PasswordForm/>
  </div>
}

view NameForm(name: account.UserName?) {
  var draft = Draft.of(name)

  <form
    class="card"
    edits={edit @draft}
    key={1}
    on.submit={
      await Server.account.rename(form)
      toasts.show("Your name is saved.", kind: :success)
    }
  >
    <h2>"Name"</h2>
    <Field label="Your name" value={edit @draft} required autocomplete="name"/>
    <p class="muted">
      "Adoptees and relatives see their intermediary's name, but know each other only by the names that the intermediary gives."
    </p>
    <button>"Save name"</button>
  </form>
}

view MailCard(wants_mail: Bool) {
  // The switch shows the value that's being saved until the server replies.
  live is_on = Server.nudges.set_wanted.pending.last()?.args.is_wanted else wants_mail

  <div class="card stack">
    <h2>"Emails"</h2>
    <label>
      <input
        type="checkbox"
        role="switch"
        checked={@is_on}
        on.change={Server.nudges.set_wanted(checked)}
      />
      "Email me when something is waiting"
    </label>
    <p>
      "If you turn this off, you may not hear when the level that you share with someone falls."
    </p>
    <p class="muted">
      "The email only says that there's something to look at, with a link. It names nobody, and doesn't mention adoption."
    </p>
  </div>
}

view PasswordForm() {
  var is_changed = false

  <form
    class="card"
    on.submit={
      @is_changed = false
      await Server.account.change_password(form)
      form.reset()
      @is_changed = true
    }
  >
    <h2>"Password"</h2>
    <Field
      label="Current password"
      name="old_password"
      type="password"
      required
      autocomplete="current-password"
    />
    <Field
      label="New password"
      name="new_password"
      type="password"
      required
      autocomplete="new-password"
    />
    <button class="primary">"Change password"</button>
    <p role="status">
      if @is_changed { "Your password has been changed." }
    </p>
  </form>
}
