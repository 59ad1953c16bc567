// The server's routes.
import server/backend
import server/http
import ./account
import ./account_mail
import ./approval
import ./crew
import ./decks
import ./history
import ./layers
import ./people
import ./pricing
import ./reset
import ./state { database }

// It doesn't limit an account's calls by the minute, which README.md gives as a known limit. The
// daily limits are in quotas.stet.
pub fn config() -> http.Config {
  http.Config {
    logged_params: ["id"],  // The log shows each mutation's id, so it mustn't be a secret.
  }
}

// A file's add_routes serves its queries and mutations.
pub fn add(edit router: backend.Router) {
  account.add_routes(edit router)
  approval.add_routes(edit router)
  crew.add_routes(edit router)
  decks.add_routes(edit router)
  history.add_routes(edit router)
  layers.add_routes(edit router)
  people.add_routes(edit router)
  pricing.add_routes(edit router)
  reset.add_routes(edit router)
  backend.add_sign_out(edit router, database)
  router.background(() => account_mail.send_codes(database))
  router.background(() => account_mail.send_links(database))
}

// Says who sent each request.
pub fn identify(request: backend.Credentials) -> backend.Identity {
  backend.identify(request, database.members())
}
