// What a visitor sees in place of any screen that needs an account.
import ./guide { HowToPlay }
import ./layout { Brand }
import ./sign_in { SignInForm }

pub view Welcome() {
  <main class="flow">
    <Brand/>
    <div class="hero">
      <div class="stack">
        <h1>"Share, grab, and be misheard."</h1>
        <p>
          "Build a tiny strategy, keep it secret, and send it out to meet everyone else in the club. Then watch the replays, and find the one misheard move behind a forty-round feud."
        </p>
      </div>
      <SignInForm/>
    </div>
    <HowToPlay/>
  </main>
}
