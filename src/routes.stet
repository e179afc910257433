// The server's routes.
import server/backend
import server/http
import ./account
import ./account_mail
import ./camps
import ./chart
import ./closures
import ./notes
import ./people
import ./planner
import ./reset
import ./river
import ./sample
import ./state { database }
import ./trips

pub fn config() -> http.Config {
  http.Config {
    logged_params: ["id"],  // The log shows each mutation's id, so it mustn't be a secret.
  }
}

// A file's add_routes serves its queries and mutations.
pub fn add(edit router: backend.Router) {
  account.add_routes(edit router)
  camps.add_routes(edit router)
  chart.add_routes(edit router)
  closures.add_routes(edit router)
  notes.add_routes(edit router)
  people.add_routes(edit router)
  planner.add_routes(edit router)
  reset.add_routes(edit router)
  river.add_routes(edit router)
  sample.add_routes(edit router)
  trips.add_routes(edit router)
  backend.add_sign_out(edit router, database)
  router.background(() => account_mail.send_links(database))
}

// Says who sent each request.
pub fn identify(request: backend.Credentials) -> backend.Identity {
  backend.identify(request, database.members())
}
