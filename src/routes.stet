// The server's routes.
import server/backend
import server/http
import ./account
import ./account_mail
import ./board
import ./departments
import ./estimates
import ./history
import ./holds
import ./jobs
import ./links
import ./lists
import ./people
import ./planning
import ./requests
import ./reset
import ./state { database }
import ./timesheet

// To keep one user from filling the server, add `calls_per_tenant` (`stet doc OVERLOAD`).
pub fn config() -> http.Config {
  http.Config {
    logged_params: ["id"],  // The log shows each mutation's id, so it mustn't be a secret.
  }
}

// A file's add_routes serves its queries and mutations.
pub fn add(edit router: backend.Router) {
  account.add_routes(edit router)
  board.add_routes(edit router)
  departments.add_routes(edit router)
  estimates.add_routes(edit router)
  history.add_routes(edit router)
  holds.add_routes(edit router)
  jobs.add_routes(edit router)
  links.add_routes(edit router)
  lists.add_routes(edit router)
  people.add_routes(edit router)
  planning.add_routes(edit router)
  requests.add_routes(edit router)
  reset.add_routes(edit router)
  timesheet.add_routes(edit router)
  backend.add_sign_out(edit router, database)
  router.background(() => account_mail.send_links(database))
}

// Says who sent each request.
pub fn identify(request: backend.Credentials) -> backend.Identity {
  backend.identify(request, database.members())
}
