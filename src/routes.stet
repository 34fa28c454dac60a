// The server's routes.
import server/backend
import server/http
import ./account
import ./account_mail
import ./board
import ./change_notices
import ./contact
import ./link_notices
import ./links
import ./own_reports
import ./people
import ./places
import ./reopenings
import ./reports
import ./reset
import ./retractions
import ./rumors
import ./search
import ./state { database }
import ./trail

pub fn config() -> http.Config {
  http.Config {
    logged_params: ["id"],  // The log shows each mutation's id, so it mustn't be a secret.
  }
}

// A file's add_routes serves its queries and mutations.
pub fn add(edit router: backend.Router) {
  account.add_routes(edit router)
  board.add_routes(edit router)
  change_notices.add_routes(edit router)
  contact.add_routes(edit router)
  link_notices.add_routes(edit router)
  links.add_routes(edit router)
  own_reports.add_routes(edit router)
  people.add_routes(edit router)
  places.add_routes(edit router)
  reopenings.add_routes(edit router)
  reports.add_routes(edit router)
  reset.add_routes(edit router)
  retractions.add_routes(edit router)
  rumors.add_routes(edit router)
  search.add_routes(edit router)
  trail.add_routes(edit router)
  backend.add_sign_out(edit router, database)
  router.background(() => account_mail.send_links(database))
}

// Says who sent each request.
pub fn identify(request: backend.Credentials) -> backend.Identity {
  backend.identify(request, database.members())
}
