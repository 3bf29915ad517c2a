// The page. Each screen is a view with an address, in a file that has to be imported here.
import calls { CallError }
import site
import ./layout { Lobby }
import ./account_screen
import ./board_screen
import ./draft_screen
import ./draft_step_screens
import ./history_screen
import ./library_screen
import ./people_screen
import ./reset_screens
import ./run_screen
import ./runbook_screen
import ./sign_in { SignInForm }

// Operators may share a device, so what one has typed isn't left there for the next.
const config = site.Config { erase_unsent_at_sign_out: true }

// This takes a screen's place if there's no such address, or if a query that the screen awaits is
// refused.
view ErrorPage(error: CallError) at else in Lobby {
  // If a session has just ended, the layout is already offering a sign-in.
  if error.kind is :signed_out and not Server.session_ended {
    <SignInForm/>
  } else {
    <h1>{error.message}</h1>
    <a href="/">"Go to the runs"</a>
  }
}
