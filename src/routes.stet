// The server's routes.
import server/backend
import server/http
import ./account
import ./account_mail
import ./builds
import ./compatibility
import ./games
import ./matching
import ./pasting
import ./people
import ./queue
import ./regressions
import ./report_lists
import ./reports
import ./reset
import ./searches
import ./sending
import ./state { database }
import ./steps
import ./verdicts

pub fn config() -> http.Config {
  http.Config {
    logged_params: ["id"],  // The log shows each mutation's id, so it mustn't be a secret.
  }
}

// A file's add_routes serves its queries and mutations.
pub fn add(edit router: backend.Router) {
  account.add_routes(edit router)
  builds.add_routes(edit router)
  compatibility.add_routes(edit router)
  games.add_routes(edit router)
  matching.add_routes(edit router)
  pasting.add_routes(edit router)
  people.add_routes(edit router)
  queue.add_routes(edit router)
  regressions.add_routes(edit router)
  report_lists.add_routes(edit router)
  reports.add_routes(edit router)
  reset.add_routes(edit router)
  searches.add_routes(edit router)
  sending.add_routes(edit router)
  steps.add_routes(edit router)
  verdicts.add_routes(edit router)
  backend.add_sign_out(edit router, database)
  router.background(() => account_mail.send_codes(database))
  router.background(() => account_mail.send_links(database))
}

// Says who sent each request.
pub fn identify(request: backend.Credentials) -> backend.Identity {
  backend.identify(request, database.members())
}
