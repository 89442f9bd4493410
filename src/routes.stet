// The server's routes.
import server/backend
import server/http
import ./account
import ./account_mail
import ./boards
import ./directory
import ./download
import ./entries
import ./history
import ./moves
import ./offers
import ./panel_setup
import ./panels
import ./people
import ./plan
import ./renewals
import ./reset
import ./setup
import ./sheet
import ./sponsors
import ./state { database }
import ./wishes

pub fn config() -> http.Config {
  http.Config {
    logged_params: ["id"],  // The log shows each mutation's id, so it mustn't be a secret.
  }
}

// A file's add_routes serves its queries and mutations.
pub fn add(edit router: backend.Router) {
  account.add_routes(edit router)
  boards.add_routes(edit router)
  directory.add_routes(edit router)
  download.add_routes(edit router)
  entries.add_routes(edit router)
  history.add_routes(edit router)
  moves.add_routes(edit router)
  offers.add_routes(edit router)
  panel_setup.add_routes(edit router)
  panels.add_routes(edit router)
  people.add_routes(edit router)
  plan.add_routes(edit router)
  renewals.add_routes(edit router)
  reset.add_routes(edit router)
  setup.add_routes(edit router)
  sheet.add_routes(edit router)
  sponsors.add_routes(edit router)
  wishes.add_routes(edit router)
  backend.add_sign_out(edit router, database)
  router.background(() => account_mail.send_links(database))
}

// Says who sent each request.
pub fn identify(request: backend.Credentials) -> backend.Identity {
  backend.identify(request, database.members())
}
