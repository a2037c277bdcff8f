// The server's routes.
import server/backend
import server/http
import ./account
import ./account_mail
import ./catalog
import ./challenges
import ./courses
import ./discards
import ./docket
import ./imports
import ./people
import ./release_mail
import ./reports
import ./reset
import ./ruling_mail
import ./state { database }
import ./terms

pub fn config() -> http.Config {
  http.Config {
    logged_params: ["id"],  // The log shows each mutation's id, so it mustn't be a secret.
  }
}

// A file's add_routes serves its queries and mutations.
pub fn add(edit router: backend.Router) {
  account.add_routes(edit router)
  catalog.add_routes(edit router)
  challenges.add_routes(edit router)
  courses.add_routes(edit router)
  discards.add_routes(edit router)
  docket.add_routes(edit router)
  people.add_routes(edit router)
  release_mail.add_routes(edit router)
  reports.add_routes(edit router)
  reset.add_routes(edit router)
  terms.add_routes(edit router)

  // This has room for the most courses that the page reads from one file.
  router.with(http.Options { max_body: 16_000_000 }, group => imports.add_routes(edit group))

  backend.add_sign_out(edit router, database)
  router.background(() => account_mail.send_codes(database))
  router.background(() => account_mail.send_links(database))
  router.background(() => release_mail.send_queued())
  router.background(() => ruling_mail.send_queued())
}

// Says who sent each request.
pub fn identify(request: backend.Credentials) -> backend.Identity {
  backend.identify(request, database.members())
}
