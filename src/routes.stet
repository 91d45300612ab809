// The server's routes.
import server/backend
import server/http
import ./account
import ./account_mail
import ./board
import ./handbook
import ./history
import ./network
import ./people
import ./posts
import ./recovery
import ./recovery_mail
import ./reports
import ./reset
import ./rooms
import ./sample
import ./state { database }
import ./thread

pub fn config() -> http.Config {
  http.Config {
    logged_params: ["id"],  // The log shows each mutation's id, so it mustn't be a secret.
  }
}

// A file's add_routes serves its queries and mutations.
pub fn add(edit router: backend.Router) {
  account.add_routes(edit router)
  board.add_routes(edit router)
  handbook.add_routes(edit router)
  history.add_routes(edit router)
  network.add_routes(edit router)
  people.add_routes(edit router)
  posts.add_routes(edit router)
  recovery.add_routes(edit router)
  reports.add_routes(edit router)
  reset.add_routes(edit router)
  rooms.add_routes(edit router)
  sample.add_routes(edit router)
  thread.add_routes(edit router)
  backend.add_sign_out(edit router, database)
  router.background(() => account_mail.send_codes(database))
  router.background(() => account_mail.send_links(database))
  router.background(() => recovery_mail.send_requests())
}

// Says who sent each request.
pub fn identify(request: backend.Credentials) -> backend.Identity {
  backend.identify(request, database.members())
}
