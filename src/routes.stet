// The server's routes.
import server/backend
import server/http
import ./account
import ./account_mail
import ./team
import ./triggers
import ./vocabulary
import ./people
import ./practice
import ./progress
import ./reset
import ./squares
import ./starter_set
import ./state { database }

pub fn config() -> http.Config {
  http.Config {
    logged_params: ["id"],  // So that the log says what was changed. None of these is a secret.
  }
}

// A file's add_routes serves its queries and mutations.
pub fn add(edit router: backend.Router) {
  account.add_routes(edit router)
  starter_set.add_routes(edit router)
  team.add_routes(edit router)
  triggers.add_routes(edit router)
  vocabulary.add_routes(edit router)
  people.add_routes(edit router)
  practice.add_routes(edit router)
  progress.add_routes(edit router)
  reset.add_routes(edit router)
  squares.add_routes(edit router)
  backend.add_sign_out(edit router, database)
  router.background(() => account_mail.send_links(database))
}

// Says who sent each request.
pub fn identify(request: backend.Credentials) -> backend.Identity {
  backend.identify(request, database.members())
}
