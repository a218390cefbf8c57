// The server's routes.
import server/backend
import server/http
import ./account
import ./account_mail
import ./adha_dates
import ./closures
import ./dates
import ./hours
import ./management
import ./offices
import ./open_now
import ./people
import ./reset
import ./sample
import ./state { database }
import ./visits

pub fn config() -> http.Config {
  http.Config {
    logged_params: ["id"],  // The log shows each mutation's id, so it mustn't be a secret.
  }
}

// A file's add_routes serves its queries and mutations.
pub fn add(edit router: backend.Router) {
  account.add_routes(edit router)
  adha_dates.add_routes(edit router)
  closures.add_routes(edit router)
  dates.add_routes(edit router)
  hours.add_routes(edit router)
  management.add_routes(edit router)
  offices.add_routes(edit router)
  open_now.add_routes(edit router)
  people.add_routes(edit router)
  reset.add_routes(edit router)
  sample.add_routes(edit router)
  visits.add_routes(edit router)
  backend.add_sign_out(edit router, database)
  router.background(() => account_mail.send_links(database))
}

// Says who sent each request.
pub fn identify(request: backend.Credentials) -> backend.Identity {
  backend.identify(request, database.members())
}
