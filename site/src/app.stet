// The page. Each screen is a view with an address, in one of the files that's imported here.
import calls { CallError }
import site
import ./layout { Layout }
import ./account_screen
import ./budget_screen
import ./home_screen
import ./line_screen
import ./packets_screen
import ./printout_screen
import ./register_screen
import ./reset_screens
import ./sign_in { SignInForm }
import ./staircase_screen
import ./town_screen

// The page's settings, which an ordinary app leaves as they are.
const config = site.Config {}

// This takes a screen's place if there's no such address, or if a query that the screen awaits is
// refused.
view ErrorPage(error: CallError) at else in Layout {
  // If a session has just ended, the layout is already offering a sign-in.
  if error.kind is :signed_out and not Server.session_ended {
    <main class="flow narrow"><SignInForm/></main>
  } else {
    <div class="stack" style.padding="2rem 1rem" style.text-align="center">
      <h1>{error.message}</h1>
      <a href="/">"Back to the start"</a>
    </div>
  }
}
