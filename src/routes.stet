// The server's routes.
import server/backend
import server/http
import server/verbs { Verbs }
import ./account
import ./account_mail
import ./answers
import ./keeping_apart
import ./listing
import ./matches
import ./news
import ./pairing
import ./pairs
import ./people
import ./placement
import ./questions
import ./requests
import ./reset
import ./state { database }
import ./students

pub fn config() -> http.Config {
  http.Config {
    logged_params: ["id"],  // The log shows each mutation's id, so it mustn't be a secret.
  }
}

// A file's add_routes serves its queries and mutations.
pub fn add(edit router: backend.Router) {
  account.add_routes(edit router)
  answers.add_routes(edit router)
  keeping_apart.add_routes(edit router)
  listing.add_routes(edit router)
  matches.add_routes(edit router)
  pairing.add_routes(edit router)
  pairs.add_routes(edit router)
  people.add_routes(edit router)
  placement.add_routes(edit router)
  questions.add_routes(edit router)
  requests.add_routes(edit router)
  reset.add_routes(edit router)
  students.add_routes(edit router)
  router.read("GET /pairs.csv", pairs.spreadsheet)
  backend.add_sign_out(edit router, database)
  router.background(() => account_mail.send_codes(database))
  router.background(() => account_mail.send_links(database))
  router.background(() => news.send_letters())
}

// Says who sent each request.
pub fn identify(request: backend.Credentials) -> backend.Identity {
  backend.identify(request, database.members())
}
