// The server's routes.
import server/backend
import server/http
import ./account
import ./account_mail
import ./bars
import ./crew
import ./marks
import ./needs
import ./news_mail
import ./people
import ./request_lists
import ./requests
import ./reset
import ./retiring
import ./search
import ./shops
import ./staff_mail
import ./state { database }
import ./to_do
import ./warning_mail
import ./word_of_bars

// To keep one user from filling the server, add `calls_per_tenant` (`stet doc OVERLOAD`).
pub fn config() -> http.Config {
  http.Config {
    logged_params: ["id"],  // The log shows each mutation's id, so it mustn't be a secret.
  }
}

// A file's add_routes serves its queries and mutations.
pub fn add(edit router: backend.Router) {
  account.add_routes(edit router)
  bars.add_routes(edit router)
  crew.add_routes(edit router)
  marks.add_routes(edit router)
  needs.add_routes(edit router)
  people.add_routes(edit router)
  request_lists.add_routes(edit router)
  requests.add_routes(edit router)
  reset.add_routes(edit router)
  retiring.add_routes(edit router)
  search.add_routes(edit router)
  shops.add_routes(edit router)
  to_do.add_routes(edit router)
  backend.add_sign_out(edit router, database)
  router.background(() => account_mail.send_codes(database))
  router.background(() => account_mail.send_links(database))
  router.background(() => news_mail.send_all())
  router.background(() => staff_mail.send_all())
  router.background(() => warning_mail.send_all())
  router.background(() => word_of_bars.send_all())
}

// Says who sent each request.
pub fn identify(request: backend.Credentials) -> backend.Identity {
  backend.identify(request, database.members())
}
