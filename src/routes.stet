// The server's routes.
import server/backend
import server/http
import ./account
import ./account_mail
import ./areas
import ./case_files
import ./choice_check
import ./clashes
import ./decisions
import ./desk
import ./history
import ./name_check
import ./news_mail
import ./pasted_lists
import ./people
import ./proposals
import ./ready_names
import ./reset
import ./state { database }
import ./streets
import ./submission_files
import ./submissions

// To keep one user from filling the server, add `calls_per_tenant` (`stet doc OVERLOAD`).
pub fn config() -> http.Config {
  http.Config {
    logged_params: ["id"],  // The log shows each mutation's id, so it mustn't be a secret.
  }
}

// A file's add_routes serves its queries and mutations.
pub fn add(edit router: backend.Router) {
  account.add_routes(edit router)
  areas.add_routes(edit router)
  case_files.add_routes(edit router)
  choice_check.add_routes(edit router)
  clashes.add_routes(edit router)
  decisions.add_routes(edit router)
  desk.add_routes(edit router)
  history.add_routes(edit router)
  name_check.add_routes(edit router)
  pasted_lists.add_routes(edit router)
  people.add_routes(edit router)
  proposals.add_routes(edit router)
  ready_names.add_routes(edit router)
  reset.add_routes(edit router)
  streets.add_routes(edit router)
  submission_files.add_routes(edit router)
  submissions.add_routes(edit router)
  backend.add_sign_out(edit router, database)
  router.background(() => account_mail.send_codes(database))
  router.background(() => account_mail.send_links(database))
  router.background(() => news_mail.send_queued())
  router.background(() => news_mail.send_digests())
}

// Says who sent each request.
pub fn identify(request: backend.Credentials) -> backend.Identity {
  backend.identify(request, database.members())
}
