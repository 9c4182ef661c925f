// Signing in, which loads the page afresh at the same address.
import ../../src/account
import ./layout { Field }

pub view SignInForm() {
  live is_set_up = Server.account.is_set_up()

  <form class="card" on.submit={await Server.account.sign_in(form)}>
    <h1>"Welcome"</h1>
    if @is_set_up == false {
      <p class="alert warning">
        "There's no sewer yet. Restart the server with ADMIN_EMAIL and ADMIN_PASSWORD set, and sign in with those."
      </p>
    }
    <Field label="Email" name="email" type="email" required autocomplete="username"/>
    <Field
      label="Password"
      name="password"
      type="password"
      required
      autocomplete="current-password"
    />
    <button class="primary">"Sign in"</button>
    // This loads a new page, so that SignInAgain doesn't stay over it.
    <a href="/forgot-password" rel="external">"Forgot your password?"</a>
    <small class="muted">"New here? Ask whoever sews for you to send you an invitation."</small>
  </form>
}

// For a session that ends while a screen is open. The same person signs in with no reload.
pub view SignInAgain() {
  // Escape does nothing, since there's no screen to go back to.
  <dialog aria-label="Sign in again" class="sign-in-again" on.cancel={}>
    <p>"Your session has ended."</p>
    <SignInForm/>
  </dialog>
}
