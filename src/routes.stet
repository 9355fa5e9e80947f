// The server's routes.
import server/backend
import server/http
import ./account
import ./account_mail
import ./agenda
import ./answers
import ./booking
import ./calendar
import ./house_settings
import ./notice
import ./offers
import ./outbox
import ./people
import ./record
import ./repairs
import ./replies
import ./request_cards
import ./requests
import ./reset
import ./state { database }
import ./suggestions

// To keep one user from filling the server, add `calls_per_tenant` (`stet doc OVERLOAD`).
pub fn config() -> http.Config {
  http.Config {
    logged_params: ["id"],  // The log shows each mutation's id, so it mustn't be a secret.
  }
}

// A file's add_routes serves its queries and mutations.
pub fn add(edit router: backend.Router) {
  account.add_routes(edit router)
  agenda.add_routes(edit router)
  answers.add_routes(edit router)
  booking.add_routes(edit router)
  calendar.add_routes(edit router)
  house_settings.add_routes(edit router)
  notice.add_routes(edit router)
  offers.add_routes(edit router)
  people.add_routes(edit router)
  record.add_routes(edit router)
  repairs.add_routes(edit router)
  replies.add_routes(edit router)
  request_cards.add_routes(edit router)
  requests.add_routes(edit router)
  reset.add_routes(edit router)
  suggestions.add_routes(edit router)
  backend.add_sign_out(edit router, database)
  router.background(() => account_mail.send_links(database))
  router.background(() => outbox.send_queued())
}

// Says who sent each request.
pub fn identify(request: backend.Credentials) -> backend.Identity {
  backend.identify(request, database.members())
}
