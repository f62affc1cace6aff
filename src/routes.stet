// The server's routes.
import server/backend
import server/http
import ./account
import ./account_mail
import ./approvals
import ./comments
import ./desk
import ./downloads
import ./handovers
import ./history
import ./known_versions
import ./people
import ./repair_log
import ./repairs
import ./reset
import ./runs
import ./state { database }
import ./tables
import ./trials
import ./write_ups

// To keep one user from filling the server, add `calls_per_tenant` (`stet doc OVERLOAD`).
pub fn config() -> http.Config {
  http.Config {
    logged_params: ["id"],  // The log shows each mutation's id, so it mustn't be a secret.
  }
}

// A file's add_routes serves its queries and mutations.
pub fn add(edit router: backend.Router) {
  account.add_routes(edit router)
  approvals.add_routes(edit router)
  comments.add_routes(edit router)
  desk.add_routes(edit router)
  downloads.add_routes(edit router)
  handovers.add_routes(edit router)
  history.add_routes(edit router)
  known_versions.add_routes(edit router)
  people.add_routes(edit router)
  repair_log.add_routes(edit router)
  repairs.add_routes(edit router)
  reset.add_routes(edit router)
  runs.add_routes(edit router)
  tables.add_routes(edit router)
  trials.add_routes(edit router)
  write_ups.add_routes(edit router)
  backend.add_sign_out(edit router, database)
  router.background(() => account_mail.send_links(database))
}

// Says who sent each request.
pub fn identify(request: backend.Credentials) -> backend.Identity {
  backend.identify(request, database.members())
}
