// The page. Each screen is a view with an address. Its file is imported here.
import calls { CallError }
import ./layout { Brand, Layout }
import ./account_screen
import ./editor_screen
import ./guide
import ./home_screen
import ./match_screen
import ./people_screen
import ./reset_screens
import ./season_forms
import ./season_screen
import ./tournament_forms
import ./tournament_screen
import ./welcome { Welcome }
import ./workshop_screen

// This takes a screen's place if there's no such address, or if a query that the screen awaits is
// refused.
view ErrorPage(error: CallError) at else in Layout {
  // If a session has just ended, the layout is already offering a sign-in.
  if error.kind is :signed_out and not Server.session_ended {
    <Welcome/>
  } else {
    <main class="flow narrow">
      <Brand/>
      <h1>{error.message}</h1>
      <a href="/">"Back to the tournaments"</a>
    </main>
  }
}
