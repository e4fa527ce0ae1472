// The page. Each screen is a view with an address. To add one, write it in a file of its own and
// import that file here.
import calls { CallError }
import router
import site
import ../../src/account
import ./layout { Gate, Layout }
import ./account_screen
import ./people_screen
import ./plan_forms
import ./plan_screen
import ./plans_screen
import ./reset_screens
import ./sign_in { SignInForm }
import ./trailer_screen
import ./trailers_screen
import ./trip_forms
import ./trip_screen
import ./trips_screen
import ./workshop_screen

// The first screen depends on who is signed in, so there's nothing to draw in advance.
const config = site.Config { render: :in_browser }

// Each person starts where most of their work is.
view Home() at "/" in Layout {
  live me = await Server.account.me()

  task redirect {
    if @me.may_repair { router.replace("/workshop") } else { router.replace("/trips") }
  }
}

// This takes a screen's place if there's no such address, or if a query that the screen awaits is
// refused.
view ErrorPage(error: CallError) at else in Layout {
  <Gate>
    // If a session has just ended, the layout is already offering a sign-in.
    if error.kind is :signed_out and not Server.session_ended {
      <SignInForm/>
    } else {
      <h1>{error.message}</h1>
      <a href="/">"Go to the start"</a>
    }
  </Gate>
}
