// A user's own account.
import messages { translate }
import ../../src/account
import ./layout { Field, Shell }
import ./sign_in { SignInForm }

view AccountScreen() at "/account" in Shell {
  live me = await Server.account.me()

  <title>{translate("Your account")}</title>
  if @me is none { <SignInForm/> } else { <div class="stack sign-in"><Account/></div> }
}

view Account() {
  var is_changed = false

  <header class="row">
    <h1>{translate("Your account")}</h1>
    // This waits for unfinished saves itself, and holds even if the tab is closed meanwhile.
    <button class="end" on.click={Server.sign_out("/")}>{translate("Sign out")}</button>
  </header>
  <form
    class="card"
    on.submit={
      @is_changed = false
      await Server.account.change_password(form)
      form.reset()
      @is_changed = true
    }
  >
    <Field
      label={translate("Current password")}
      name="old_password"
      type="password"
      required
      autocomplete="current-password"
    />
    <Field
      label={translate("New password")}
      name="new_password"
      type="password"
      required
      autocomplete="new-password"
    />
    <button class="primary">{translate("Change password")}</button>
    <p role="status">
      if @is_changed { {translate("Your password has been changed.")} }
    </p>
  </form>
}
