// The page. Each screen is a view with an address. To add one, write it in a file of its own and
// import that file here.
import calls { CallError }
import site
import ./account_screen
import ./answer_form
import ./answers_screen
import ./home_screen
import ./match_screen
import ./matches_screen
import ./layout { Layout }
import ./parts { Brand }
import ./pairs_screen
import ./people_screen
import ./placement_screen
import ./questions_screen
import ./requests_screen
import ./reset_screens
import ./students_screen
import ./welcome { Welcome }

// The page uses Stet's default settings.
const config = site.Config {}

// This takes a screen's place if there's no such address, or if a query that the screen awaits is
// refused.
view ErrorPage(error: CallError) at else in Layout {
  // If a session has just ended, the layout is already offering a sign-in.
  if error.kind is :signed_out and not Server.session_ended {
    <Welcome/>
  } else {
    <main class="flow narrow">
      <Brand/>
      <h1>{error.message}</h1>
      <p><a class="button primary" href="/">"Back to the start"</a></p>
    </main>
  }
}
