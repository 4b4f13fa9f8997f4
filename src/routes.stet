// The server's routes.
import server/backend
import server/http
import ./account
import ./account_mail
import ./case_mail
import ./cases
import ./diagnosing
import ./escalating
import ./findings
import ./notes
import ./people
import ./queue
import ./reset
import ./state { database }

pub fn config() -> http.Config {
  http.Config {
    logged_params: ["id"],  // The log shows each mutation's id, so it mustn't be a secret.
  }
}

// A file's add_routes serves its queries and mutations.
pub fn add(edit router: backend.Router) {
  account.add_routes(edit router)
  cases.add_routes(edit router)
  diagnosing.add_routes(edit router)
  escalating.add_routes(edit router)
  findings.add_routes(edit router)
  notes.add_routes(edit router)
  people.add_routes(edit router)
  queue.add_routes(edit router)
  reset.add_routes(edit router)
  backend.add_sign_out(edit router, database)
  router.background(() => account_mail.send_codes(database))
  router.background(() => account_mail.send_links(database))
  router.background(() => case_mail.send_news())
}

// Says who sent each request.
pub fn identify(request: backend.Credentials) -> backend.Identity {
  backend.identify(request, database.members())
}
