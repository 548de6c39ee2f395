// The server's routes.
import server/backend
import server/http
import ./account
import ./account_mail
import ./animals
import ./answers
import ./comparing
import ./confirming
import ./corrections
import ./disputes
import ./matching
import ./overview
import ./people
import ./reset
import ./same_whale
import ./sample
import ./sessions
import ./sighting_details
import ./sightings
import ./spreadsheet
import ./state { database }
import ./weak_links
import ./withdrawals

pub fn config() -> http.Config {
  http.Config {
    logged_params: ["id"],  // The log shows each mutation's id, so it mustn't be a secret.
  }
}

// A file's add_routes serves its queries and mutations.
pub fn add(edit router: backend.Router) {
  account.add_routes(edit router)
  animals.add_routes(edit router)
  answers.add_routes(edit router)
  comparing.add_routes(edit router)
  confirming.add_routes(edit router)
  corrections.add_routes(edit router)
  disputes.add_routes(edit router)
  matching.add_routes(edit router)
  overview.add_routes(edit router)
  people.add_routes(edit router)
  reset.add_routes(edit router)
  same_whale.add_routes(edit router)
  sample.add_routes(edit router)
  sessions.add_routes(edit router)
  sighting_details.add_routes(edit router)
  sightings.add_routes(edit router)
  weak_links.add_routes(edit router)
  withdrawals.add_routes(edit router)
  spreadsheet.add_download(edit router)
  backend.add_sign_out(edit router, database)
  router.background(() => account_mail.send_codes(database))
  router.background(() => account_mail.send_links(database))
}

// Says who sent each request.
pub fn identify(request: backend.Credentials) -> backend.Identity {
  backend.identify(request, database.members())
}
