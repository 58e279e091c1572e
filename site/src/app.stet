// The page. Each screen is a view with an address, in one of the files that's imported here.
must only panic explicitly

import calls { CallError }
import icons { Icon }
import site
import ./layout { Layout }
import ./account_screen
import ./log_screen
import ./people_screen
import ./plan_screens
import ./reset_screens
import ./server_clock { BrowserClock, PhoneClock }
import ./shot_screen
import ./shots_screen
import ./sign_in { SignInForm }

const config = site.Config {}

with PhoneClock = BrowserClock {}

// This takes a screen's place if there's no such address, or if a query that the screen awaits is
// refused.
view ErrorPage(error: CallError) at else in Layout {
  <main class="flow narrow">
    // If a session has just ended, the layout is already offering a sign-in.
    if error.kind is :signed_out and not Server.session_ended {
      <SignInForm/>
    } else if error.code == "waiting" {
      <div class="welcome">
        <Icon name={icons.hourglass}/>
        <h1>{error.message}</h1>
        <p>"Ask them to open People. The shoot will appear here as soon as you're in."</p>
        <button on.click={Server.sign_out("/")}>"Sign out"</button>
      </div>
    } else {
      <h1>{error.message}</h1>
      <a href="/">"Back to the set"</a>
    }
  </main>
}
