// The page. Each screen is a view with an address, in one of the files that's imported here.
import calls { CallError }
import site
import ./layout { Layout }
import ./account_screen
import ./home_screen
import ./new_plate_screen
import ./people_screen
import ./plate_screen
import ./reset_screens
import ./sheet_screen
import ./spell_screen
import ./welcome { Welcome }

// The page's settings, which an ordinary app leaves as they are.
const config = site.Config {}

// This takes a screen's place if there's no such address, or if a query that the screen awaits is
// refused.
view ErrorPage(error: CallError) at else in Layout {
  // If a session has just ended, the layout is already offering a sign-in.
  if error.kind is :signed_out and not Server.session_ended {
    <Welcome/>
  } else {
    <main class="flow narrow">
      <h1>{error.message}</h1>
      <div class="row">
        <a class="button primary" href="/">"Back to your plates"</a>
        // A couple who share a device may open each other's links.
        if error.kind is :not_found | :forbidden {
          <button on.click={Server.sign_out("/")}>"Sign in as someone else"</button>
        }
      </div>
    </main>
  }
}
