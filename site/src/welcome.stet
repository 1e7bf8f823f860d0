// What a visitor sees, beside the form for signing in.
import ./sign_in { SignInForm }
import ./signs { Sign }

pub view Welcome() {
  <main class="welcome">
    <div class="stack">
      <div class="roadside" aria-hidden="true">
        <Sign name="Beach Street" finish={:listed}/>
        <Sign name="Beech Lane" finish={:proposed}/>
      </div>
      <h1>"Street Name Approval"</h1>
      <p class="muted">
        "Two streets that sound alike can send an ambulance to the wrong door. Each new name is checked against its neighbors here, and a dispatcher has a say on every look-alike."
      </p>
    </div>
    <SignInForm/>
  </main>
}
