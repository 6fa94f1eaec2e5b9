// The server's routes.
import server/backend
import server/http
import ./account
import ./account_mail
import ./adjustments
import ./agenda
import ./alerts
import ./archers
import ./clubs
import ./fixtures
import ./league
import ./matches
import ./moving
import ./notices
import ./people
import ./posts
import ./reset
import ./rulings
import ./seasons
import ./sheets
import ./signing
import ./squad_lists
import ./squads
import ./state { database }

// To keep one user from filling the server, add `calls_per_tenant` (`stet doc OVERLOAD`).
pub fn config() -> http.Config {
  http.Config {
    logged_params: ["id"],  // The log shows each mutation's id, so it mustn't be a secret.
  }
}

// A file's add_routes serves its queries and mutations.
pub fn add(edit router: backend.Router) {
  account.add_routes(edit router)
  adjustments.add_routes(edit router)
  agenda.add_routes(edit router)
  archers.add_routes(edit router)
  clubs.add_routes(edit router)
  fixtures.add_routes(edit router)
  league.add_routes(edit router)
  matches.add_routes(edit router)
  moving.add_routes(edit router)
  notices.add_routes(edit router)
  people.add_routes(edit router)
  posts.add_routes(edit router)
  reset.add_routes(edit router)
  rulings.add_routes(edit router)
  seasons.add_routes(edit router)
  sheets.add_routes(edit router)
  signing.add_routes(edit router)
  squad_lists.add_routes(edit router)
  squads.add_routes(edit router)
  backend.add_sign_out(edit router, database)
  router.background(() => account_mail.send_codes(database))
  router.background(() => account_mail.send_links(database))
  router.background(() => alerts.send_queued())
  router.background(() => alerts.send_queued_notices())
}

// Says who sent each request.
pub fn identify(request: backend.Credentials) -> backend.Identity {
  backend.identify(request, database.members())
}
