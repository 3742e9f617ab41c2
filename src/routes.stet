// The server's routes.
import server/backend
import server/http
import ./account
import ./account_mail
import ./board
import ./call_list
import ./gauges
import ./logbook
import ./notices
import ./past_floods
import ./people
import ./phones
import ./readings
import ./reset
import ./state { database }
import ./volunteers

// To keep one user from filling the server, add `calls_per_tenant` (`stet doc OVERLOAD`).
pub fn config() -> http.Config {
  http.Config {
    logged_params: ["id"],  // The log shows each mutation's id, so it mustn't be a secret.
  }
}

// A file's add_routes serves its queries and mutations.
pub fn add(edit router: backend.Router) {
  account.add_routes(edit router)
  board.add_routes(edit router)
  call_list.add_routes(edit router)
  gauges.add_routes(edit router)
  logbook.add_routes(edit router)
  notices.add_routes(edit router)
  past_floods.add_routes(edit router)
  people.add_routes(edit router)
  phones.add_routes(edit router)
  readings.add_routes(edit router)
  reset.add_routes(edit router)
  volunteers.add_routes(edit router)
  backend.add_sign_out(edit router, database)
  router.background(() => account_mail.send_codes(database))
  router.background(() => account_mail.send_links(database))
}

// Says who sent each request.
pub fn identify(request: backend.Credentials) -> backend.Identity {
  backend.identify(request, database.members())
}
