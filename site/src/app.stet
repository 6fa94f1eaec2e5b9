// The page. Each screen is a view with an address. To add one, write it in a file of its own and
// import that file here.
import calls { CallError }
import site
import ./layout { Layout }
import ./account_screen
import ./archer_screen
import ./archers_screen
import ./club_screen
import ./clubs_screen
import ./league_screen
import ./match_screen
import ./matches_screen
import ./notices_screen
import ./people_screen
import ./reset_screens
import ./sign_in { SignInForm }

// A club may share a device, and an unsaved sheet is as secret as a saved one.
const config = site.Config { erase_unsent_at_sign_out: true }

// This takes a screen's place if there's no such address, or if a query that the screen awaits is
// refused.
view ErrorPage(error: CallError) at else in Layout {
  // If a session has just ended, the layout is already offering a sign-in.
  if error.kind is :signed_out and not Server.session_ended {
    <SignInForm/>
  } else {
    <div class="empty">
      <h1>{error.message}</h1>
      <a href="/">"Back to the league"</a>
    </div>
  }
}
