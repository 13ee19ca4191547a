// The server's routes.
import server/backend
import server/http
import ./account
import ./account_mail
import ./advances
import ./closures
import ./fishers
import ./people
import ./permits
import ./record
import ./reset
import ./statements
import ./stretches
import ./rice
import ./sample
import ./seasons
import ./state { database }

// Nothing limits how much of the server one user can take. `calls_per_tenant` would
// (`stet doc OVERLOAD`).
pub fn config() -> http.Config {
  http.Config {
    logged_params: ["id"],  // The log shows each mutation's id, so it mustn't be a secret.
  }
}

// A file's add_routes serves its queries and mutations.
pub fn add(edit router: backend.Router) {
  account.add_routes(edit router)
  advances.add_routes(edit router)
  closures.add_routes(edit router)
  fishers.add_routes(edit router)
  people.add_routes(edit router)
  permits.add_routes(edit router)
  record.add_routes(edit router)
  reset.add_routes(edit router)
  rice.add_routes(edit router)
  sample.add_routes(edit router)
  seasons.add_routes(edit router)
  statements.add_routes(edit router)
  stretches.add_routes(edit router)
  backend.add_sign_out(edit router, database)
  router.background(() => account_mail.send_codes(database))
  router.background(() => account_mail.send_links(database))
}

// Says who sent each request.
pub fn identify(request: backend.Credentials) -> backend.Identity {
  backend.identify(request, database.members())
}
