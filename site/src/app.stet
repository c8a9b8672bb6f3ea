// The page. Each screen is a view with an address, in one of the files that's imported here.
import calls { CallError }
import site
import ../../src/steps
import ./layout { Shell }
import ./account_screen
import ./builds_screen
import ./edition_screen
import ./games_screen
import ./offers
import ./people_screen
import ./regressions_screen
import ./report_screens
import ./reset_screens
import ./sign_in { SignInForm }

// No answer is sent unless the click was checked against the builds that this tab has offered.
claim before Server.steps.add(_, _, _) { offers.check returned _ }

const config = site.Config {}

// This takes a screen's place if there's no such address, or if a query that the screen awaits is
// refused.
view ErrorPage(error: CallError) at else in Shell {
  // If a session has just ended, the layout is already offering a sign-in.
  if error.kind is :signed_out and not Server.session_ended {
    <SignInForm/>
  } else {
    <h1>{error.message}</h1>
    <a href="/">"Go to the list of games"</a>
  }
}
