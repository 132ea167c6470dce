// The server's routes.
import server/backend
import server/http
import ./absences
import ./account
import ./account_mail
import ./agenda
import ./board
import ./closed_days
import ./cover
import ./light_duty
import ./line
import ./marks
import ./people
import ./reset
import ./skills
import ./state { database }
import ./stations
import ./suggestions
import ./turns
import ./workloads

pub fn config() -> http.Config {
  http.Config {
    logged_params: ["id"],  // The log shows each mutation's id, so it mustn't be a secret.
  }
}

// A file's add_routes serves its queries and mutations.
pub fn add(edit router: backend.Router) {
  absences.add_routes(edit router)
  account.add_routes(edit router)
  agenda.add_routes(edit router)
  board.add_routes(edit router)
  closed_days.add_routes(edit router)
  cover.add_routes(edit router)
  light_duty.add_routes(edit router)
  line.add_routes(edit router)
  marks.add_routes(edit router)
  people.add_routes(edit router)
  reset.add_routes(edit router)
  skills.add_routes(edit router)
  stations.add_routes(edit router)
  suggestions.add_routes(edit router)
  turns.add_routes(edit router)
  workloads.add_routes(edit router)
  backend.add_sign_out(edit router, database)
  router.background(() => account_mail.send_links(database))
}

// Says who sent each request.
pub fn identify(request: backend.Credentials) -> backend.Identity {
  backend.identify(request, database.members())
}
