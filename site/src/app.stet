// The page. Each screen is a view with an address, in one of the files that's imported here.
import calls { CallError }
import site
import ./account_screen
import ./front_door { FrontDoor }
import ./home_screen
import ./hours_screen
import ./layout { Layout }
import ./office_screen
import ./people_screen
import ./propose_screen
import ./reset_screens

// A draft holds a household's hours or trade, and the device may be shared.
const config = site.Config { erase_unsent_at_sign_out: true }

// This takes a screen's place if there's no such address, or if a query that the screen awaits is
// refused.
view ErrorPage(error: CallError) at else in Layout {
  // If a session has just ended, the layout is already offering a sign-in.
  if error.kind is :signed_out and not Server.session_ended {
    <FrontDoor/>
  } else {
    <main class="flow narrow">
      <h1>{error.message}</h1>
      <a href="/">"Go to the first screen"</a>
    </main>
  }
}
