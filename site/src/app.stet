// The page. Each screen is a view with an address. To add one, write it in a file of its own and
// import that file here.
import calls { CallError }
import site
import ./layout { Layout }
import ./account_screen
import ./boards_screen
import ./history_screen
import ./panel_screen
import ./paste_screen
import ./people_screen
import ./plan_screen
import ./reset_screens
import ./setup_screen
import ./sign_in { Welcome }
import ./sponsor_screen
import ./sponsors_screen
import ./waiting_screen

// The page's settings, which an ordinary app leaves as they are.
const config = site.Config {}

// This takes a screen's place if there's no such address, or if a query that the screen awaits is
// refused.
view ErrorPage(error: CallError) at else in Layout {
  // If a session has just ended, the layout is already offering a sign-in.
  if error.kind is :signed_out and not Server.session_ended {
    <main class="flow lobby"><Welcome/></main>
  } else {
    <main class="flow narrow">
      <h1>
        if error.kind is :forbidden {
          "Only the rink manager can open this page."
        } else {
          "{error.message}"
        }
      </h1>
      <p><a href="/">"Go to the boards"</a></p>
    </main>
  }
}
