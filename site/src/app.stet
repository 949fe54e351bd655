// The page. Each screen is a view with an address.
import calls { CallError }
import site
import ./layout { FrontPage, Layout }
import ./account_screen
import ./people_screen
import ./practice_screen
import ./progress_screens
import ./reset_screens
import ./sign_in { SignInForm }
import ./team_screen
import ./trigger_screens
import ./triggers_screen
import ./vocabulary_screen
import ./word_screens

// The page uses Stet's default settings.
const config = site.Config {}

// This takes a screen's place if there's no such address, or if a query that the screen awaits is
// refused.
view ErrorPage(error: CallError) at else in Layout {
  <FrontPage>
    // If a session has just ended, the layout is already offering a sign-in.
    if error.kind is :signed_out and not Server.session_ended {
      <SignInForm/>
    } else {
      <h1>{error.message}</h1>
      <a href="/">"Back to the drill"</a>
    }
  </FrontPage>
}
