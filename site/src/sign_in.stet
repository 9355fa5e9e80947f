// Signing in, which loads the page afresh at the same address.
import ../../src/account
import ./layout { Field }

pub view Welcome() {
  <main class="welcome">
    <div class="stack">
      <HousePicture/>
      <h1>"All Three Flats"</h1>
      <p class="muted">
        "Say when someone may come in. A repair is only booked for a time that every flat it touches has offered, and you can always change your mind."
      </p>
    </div>
    <SignInForm/>
  </main>
}

view HousePicture() {
  <svg class="house" viewBox="0 0 240 150" aria-hidden="true">
    <path class="roof" d="M4 46 34 12h132V2h16v10h24l30 34z"/>
    <rect class="wall" x="16" y="46" width="208" height="100"/>
    for flat in 1..=3 {
      left = flat * 64 - 25
      <rect class="window" x={left + 3} y="56" width="28" height="20" rx="2"/>
      <path class="door flat-{flat}" d="M{left} 146v-42a17 17 0 0 1 34 0v42z"/>
      <text x={left + 17} y="113">"{flat}"</text>
      <circle cx={left + 28} cy="124" r="2"/>
    }
    <rect class="roof" x="0" y="146" width="240" height="4" rx="2"/>
  </svg>
}

view SignInForm() {
  <form class="card sign-in" on.submit={await Server.account.sign_in(form)}>
    <h2>"Welcome"</h2>
    <Field label="Email" name="email" type="email" required autocomplete="username"/>
    <Field
      label="Password"
      name="password"
      type="password"
      required
      autocomplete="current-password"
    />
    <button class="primary">"Sign in"</button>
    // This loads a new page, so that SignInAgain doesn't stay over it.
    <a href="/forgot-password" rel="external">"Forgot your password?"</a>
    <small class="muted">"New here? Ask your landlord to invite you."</small>
  </form>
}

// For a session that ends while a screen is open. The same member signs in with no reload.
pub view SignInAgain() {
  // Escape does nothing, since there's no screen to go back to.
  <dialog aria-label="Sign in again" class="sign-in-again" on.cancel={}>
    <SignInForm/>

    // This follows the form so that it doesn't get the focus, where a typed space would press it.
    <div class="row">
      <p>"Your session has ended."</p>
      <button class="end" on.click={Nav.reload()}>"Continue as a visitor"</button>
    </div>
  </dialog>
}
