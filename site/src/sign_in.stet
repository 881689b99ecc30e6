// Signing in, which loads the page afresh at the same address.
import ../../src/account
import ./layout { Field }
import ./session

pub view SignInForm() {
  <div class="card stack sign-in">
    <h2>"Welcome"</h2>
    <form
      id="sign-in"
      on.submit={
        await Server.account.sign_in(form)

        // Stet doesn't reload for the person who was signed in before.
        if session.has_ended { Nav.reload() }
      }
    >
      <Field label="Email" name="email" type="email" required autocomplete="username"/>
      <Field
        label="Password"
        name="password"
        type="password"
        required
        autocomplete="current-password"
      />
      <button class="primary">"Sign in"</button>
      // This loads a new page, since one whose sign-in has ended draws no other screen.
      <a href="/forgot-password" rel="external">"Forgot your password?"</a>
    </form>
    <small class="muted">"New here? Open the link in your invitation to choose a password."</small>
  </div>
}
