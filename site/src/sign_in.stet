// Signing in and joining. Either one loads the page afresh, at the same address.
import calls
import ../../share/text_types { UserNameInput }
import ../../src/account
import ./layout { Field }

pub view SignInForm(is_new: Bool = false) {
  var is_joining = is_new

  <div class="card stack sign-in">
    <h2>
      if @is_joining { "Pull up a chair" } else { "Welcome back" }
    </h2>
    if @is_joining {
      <JoinForm/>
    } else {
      <form on.submit={await Server.account.sign_in(form)}>
        <Field label="Email" name="email" type="email" required autocomplete="username"/>
        <Field
          label="Password"
          name="password"
          type="password"
          required
          autocomplete="current-password"
        />
        <button class="primary">"Sign in"</button>
        // This loads a new page, so that SignInAgain doesn't stay over it.
        <a href="/forgot-password" rel="external">"Forgot your password?"</a>
      </form>
    }
    <button on.click={@is_joining = not @is_joining}>
      if @is_joining { "I already have an account" } else { "Create an account" }
    </button>
  </div>
}

view JoinForm() {
  action join(name: UserNameInput, email: Text, password: Text) {
    skip if running

    await Server.account.join(name, email, password) catch error {
      if error.kind is :uncertain {
        fail calls.invalid("Your account may have been created. If you can't sign in, try again.")
      }

      fail error
    }
  }

  <form on.submit={join(form)}>
    <Field label="Name" name="name" required autocomplete="nickname"/>
    <Field label="Email" name="email" type="email" required autocomplete="username"/>
    <Field label="Password" name="password" type="password" required autocomplete="new-password"/>
    <button class="primary">"Join"</button>
  </form>
}

// For a session that ends while a screen is open. The same member signs in with no reload.
pub view SignInAgain() {
  // Escape does nothing, since there's no screen to go back to.
  <dialog aria-label="Sign in again" class="sign-in-again" on.cancel={}>
    <SignInForm/>

    // This follows the form so that it doesn't get the focus, where a typed space would press it.
    <div class="row">
      <p>"Your session has ended."</p>
      <button class="end" on.click={Nav.reload()}>"Continue as a visitor"</button>
    </div>
  </dialog>
}
