// The server's routes.
import server/backend
import server/http
import ./account
import ./account_mail
import ./calendar
import ./helpers
import ./patios
import ./plans
import ./pots
import ./reset
import ./state { database }
import ./watering
import ./wilting

pub fn config() -> http.Config {
  http.Config {
    logged_params: ["patio_id"],  // The log shows these, so none may be a secret.
  }
}

// A file's add_routes serves its queries and mutations.
pub fn add(edit router: backend.Router) {
  account.add_routes(edit router)
  calendar.add_routes(edit router)
  helpers.add_routes(edit router)
  patios.add_routes(edit router)
  plans.add_routes(edit router)
  pots.add_routes(edit router)
  reset.add_routes(edit router)
  watering.add_routes(edit router)
  wilting.add_routes(edit router)
  backend.add_sign_out(edit router, database)
  router.background(() => account_mail.send_codes(database))
  router.background(() => account_mail.send_links(database))
}

// Says who sent each request.
pub fn identify(request: backend.Credentials) -> backend.Identity {
  backend.identify(request, database.members())
}
