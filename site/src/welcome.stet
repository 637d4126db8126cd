// What a visitor sees.
import ./parts { Brand }
import ./scores { ScoreExamples }
import ./sign_in { SignInForm }

pub view Welcome() {
  <main class="welcome">
    <div class="pitch">
      <Brand/>
      <h1>"A roommate who suits you, " <em>"and whom you suit."</em></h1>
      <p>
        "Say how you live, and what you could live with. Every pair is scored by its less satisfied half, so a good fit for only one of you never tops the list."
      </p>
      <div class="wide-only"><ScoreExamples/></div>
    </div>
    <SignInForm/>
  </main>
}
