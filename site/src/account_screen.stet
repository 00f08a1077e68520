// A user's own account.
import editing { Draft }
import widgets/toasts
import ../../share/words { UserName }
import ../../src/account
import ./layout { Field, Shell }

view AccountScreen() at "/account" in Shell {
  live me = await Server.account.me()

  <title>"Your account"</title>
  <h1>"Your account"</h1>
  <div class="columns">
    <div class="stack"><NameForm name={@me.name}/><MailSwitch is_on={@me.has_mail_on}/></div>
    <PasswordForm/>
  </div>
}

view MailSwitch(is_on: Bool) {
  live is_shown_on = Server.account.set_morning_mail.pending.last()?.args.is_on else is_on

  <div class="card stack">
    <label>
      <input
        type="checkbox"
        role="switch"
        checked={@is_shown_on}
        on.change={Server.account.set_morning_mail(checked)}
      />
      "Morning mail"
    </label>
    <p class="muted">
      "It comes at 08:00 at the house, if you have unread news or a trial is about to lapse."
    </p>
  </div>
}

view NameForm(name: UserName) {
  var draft = Draft.of(name)

  // The key says that this is always for their own name, so what's typed comes back after a reload.
  <form
    class="card"
    edits={edit @draft}
    key={1}
    on.submit={
      await Server.account.rename(form)
      toasts.show("Your name has been changed.", kind: :success)
    }
  >
    <Field label="Your name" value={edit @draft} required autocomplete="name"/>
    <footer><button>"Change name"</button></footer>
  </form>
}

view PasswordForm() {
  <form
    class="card"
    on.submit={
      await Server.account.change_password(form)
      form.reset()
      toasts.show("Your password has been changed.", kind: :success)
    }
  >
    <Field
      label="Current password"
      name="old_password"
      type="password"
      required
      autocomplete="current-password"
    />
    <Field
      label="New password"
      name="new_password"
      type="password"
      required
      autocomplete="new-password"
    />
    <footer><button>"Change password"</button></footer>
  </form>
}
