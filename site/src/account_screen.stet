// A user's own account.
import ../../share/bidi { isolated }
import ../../src/account
import ../../src/roles { Role }
import ./layout { Field, Shell }

view AccountScreen() at "/account" in Shell {
  live me = await Server.account.me()
  var is_changed = false

  <title>"Your account"</title>
  <header>
    <hgroup>
      <h1>{isolated(@me.name)}</h1>
      <p>{what_they_do(@me.role)}</p>
    </hgroup>
    // This waits for unfinished saves itself, and holds even if the tab is closed meanwhile.
    <button on.click={Server.sign_out("/")}>"Sign out"</button>
  </header>
  <form
    class="card"
    style.max-width="28rem"
    on.submit={
      @is_changed = false
      await Server.account.change_password(form)
      form.reset()
      @is_changed = true
    }
  >
    <h2>"Your password"</h2>
    <Field
      label="Current password"
      name="old_password"
      type="password"
      required
      autocomplete="current-password"
    />
    <Field
      label="New password"
      name="new_password"
      type="password"
      required
      autocomplete="new-password"
    />
    <button class="primary">"Change password"</button>
    <p role="status">
      if @is_changed { "Your password has been changed." }
    </p>
  </form>
}

table what_they_do(role: Role) -> Str {
  :council => "As a council member, you can read everything in the budget."
  :head    => "As a department head, you can revise your own departments' lines."
  :clerk   => "As the finance clerk, you keep the register and issue its packets."
}
