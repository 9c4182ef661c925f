// The server's routes.
import server/backend
import server/http
import ./account
import ./account_mail
import ./garments
import ./hours
import ./logbook
import ./outlines
import ./people
import ./planning
import ./progress
import ./reset
import ./scheduling
import ./state { database }
import ./today
import ./visits

pub fn config() -> http.Config {
  http.Config {
    logged_params: ["id"],  // The log shows each mutation's id, so it mustn't be a secret.
  }
}

// A file's add_routes serves its queries and mutations.
pub fn add(edit router: backend.Router) {
  account.add_routes(edit router)
  garments.add_routes(edit router)
  hours.add_routes(edit router)
  logbook.add_routes(edit router)
  outlines.add_routes(edit router)
  people.add_routes(edit router)
  planning.add_routes(edit router)
  progress.add_routes(edit router)
  reset.add_routes(edit router)
  scheduling.add_routes(edit router)
  today.add_routes(edit router)
  visits.add_routes(edit router)
  backend.add_sign_out(edit router, database)
  router.background(() => account_mail.send_links(database))
}

// Says who sent each request.
pub fn identify(request: backend.Credentials) -> backend.Identity {
  backend.identify(request, database.members())
}
