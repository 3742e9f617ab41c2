// The page. Each screen is a view with an address, in one of the files that's imported here.
import calls { CallError }
import router
import site
import ../../src/account
import ./layout { Shell }
import ./account_screen
import ./board_screen
import ./calls_screen
import ./gauges_screen
import ./notices_screen
import ./people_screen
import ./report_screen
import ./reset_screens
import ./station_screen
import ./sign_in { SignInForm }

const config = site.Config {}

// Signing in loads this address afresh, and it then passes the person on to their own work.
view SignInScreen() at "/sign-in" in Shell {
  live me = await Server.account.me()

  task pass_on {
    run while @me is not none

    if @me?.is_officer == true { router.replace("/calls") } else { router.replace("/report") }
  }

  <title>"Sign in"</title>
  if @me is none { <SignInForm/> }
}

// This takes a screen's place if there's no such address, or if a query that the screen awaits is
// refused.
view ErrorPage(error: CallError) at else in Shell {
  // If a session has just ended, the layout is already offering a sign-in.
  if error.kind is :signed_out and not Server.session_ended {
    <SignInForm/>
  } else {
    <h1>{error.message}</h1>
    <a href="/">"Go to the board"</a>
  }
}
