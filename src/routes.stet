// The server's routes.
import server/backend
import server/http
import ./account
import ./account_mail
import ./board
import ./drafts
import ./handover
import ./log
import ./people
import ./record
import ./reset
import ./runbooks
import ./runs
import ./state { database }

pub fn config() -> http.Config {
  http.Config {
    logged_params: ["id"],  // The log shows each mutation's id, so it mustn't be a secret.
    max_body: 5_000_000,    // Publishing or discarding a draft sends all of it.
  }
}

// A file's add_routes serves its queries and mutations.
pub fn add(edit router: backend.Router) {
  account.add_routes(edit router)
  board.add_routes(edit router)
  drafts.add_routes(edit router)
  handover.add_routes(edit router)
  log.add_routes(edit router)
  people.add_routes(edit router)
  record.add_routes(edit router)
  reset.add_routes(edit router)
  runbooks.add_routes(edit router)
  runs.add_routes(edit router)
  backend.add_sign_out(edit router, database)
  router.background(() => account_mail.send_links(database))
}

// Says who sent each request.
pub fn identify(request: backend.Credentials) -> backend.Identity {
  backend.identify(request, database.members())
}
