// The server's routes.
import server/backend
import server/http
import ./account
import ./account_mail
import ./caseload
import ./check_ins
import ./connections
import ./introductions
import ./letters
import ./nudges
import ./people
import ./reset
import ./state { database }

pub fn config() -> http.Config {
  http.Config {
    logged_params: ["id"],  // The log shows each mutation's id, so it mustn't be a secret.
  }
}

// A file's add_routes serves its queries and mutations.
pub fn add(edit router: backend.Router) {
  account.add_routes(edit router)
  caseload.add_routes(edit router)
  check_ins.add_routes(edit router)
  connections.add_routes(edit router)
  introductions.add_routes(edit router)
  letters.add_routes(edit router)
  nudges.add_routes(edit router)
  people.add_routes(edit router)
  reset.add_routes(edit router)
  backend.add_sign_out(edit router, database)
  router.background(() => account_mail.send_links(database))
  nudges.add_jobs(edit router)
}

// Says who sent each request.
pub fn identify(request: backend.Credentials) -> backend.Identity {
  backend.identify(request, database.members())
}
