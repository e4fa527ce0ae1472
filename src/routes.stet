// The server's routes.
import server/backend
import server/http
import ./account
import ./account_mail
import ./board
import ./defects
import ./history
import ./jobs
import ./journeys
import ./outlooks
import ./people
import ./plans
import ./repairs
import ./repeats
import ./reset
import ./services
import ./state { database }
import ./trailers
import ./trip_log
import ./trips
import ./workshop

// To keep one user from filling the server, add `calls_per_tenant` (`stet doc OVERLOAD`).
pub fn config() -> http.Config {
  http.Config {
    logged_params: ["id"],  // The log shows each mutation's id, so it mustn't be a secret.
  }
}

// A file's add_routes serves its queries and mutations.
pub fn add(edit router: backend.Router) {
  account.add_routes(edit router)
  board.add_routes(edit router)
  defects.add_routes(edit router)
  history.add_routes(edit router)
  jobs.add_routes(edit router)
  journeys.add_routes(edit router)
  outlooks.add_routes(edit router)
  people.add_routes(edit router)
  plans.add_routes(edit router)
  repairs.add_routes(edit router)
  repeats.add_routes(edit router)
  reset.add_routes(edit router)
  services.add_routes(edit router)
  trailers.add_routes(edit router)
  trip_log.add_routes(edit router)
  trips.add_routes(edit router)
  workshop.add_routes(edit router)
  backend.add_sign_out(edit router, database)
  router.background(() => account_mail.send_codes(database))
  router.background(() => account_mail.send_links(database))
}

// Says who sent each request.
pub fn identify(request: backend.Credentials) -> backend.Identity {
  backend.identify(request, database.members())
}
