// What a visitor sees in place of any screen that needs an account.
import ./layout { Brand }
import ./pace_parts { SteppingStones }
import ./sign_in { SignInForm }

pub view Welcome() {
  <main class="welcome">
    <div class="stack">
      <Brand/>
      <h1>"Only as close as you both would like, for now."</h1>
      <p class="muted">
        "A private check-in for adoptees and newly found relatives. You each say what contact you'd welcome, and you both see only the gentler of the two answers."
      </p>
      <div aria-hidden="true"><SteppingStones shared={:letters}/></div>
    </div>
    <SignInForm/>
  </main>
}
