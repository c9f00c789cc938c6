// The server's routes.
import server/backend
import server/http
import ./account
import ./account_mail
import ./advice
import ./crops
import ./district
import ./fields
import ./observations
import ./people
import ./reach
import ./reset
import ./sample
import ./season
import ./shared_fields
import ./standings
import ./state { database }
import ./tips
import ./upcoming
import ./weather

// To keep one user from filling the server, add `calls_per_tenant` (`stet doc OVERLOAD`).
pub fn config() -> http.Config {
  http.Config {
    logged_params: ["id"],  // The log shows each mutation's id, so it mustn't be a secret.
  }
}

// A file's add_routes serves its queries and mutations.
pub fn add(edit router: backend.Router) {
  account.add_routes(edit router)
  advice.add_routes(edit router)
  crops.add_routes(edit router)
  district.add_routes(edit router)
  fields.add_routes(edit router)
  observations.add_routes(edit router)
  people.add_routes(edit router)
  reach.add_routes(edit router)
  reset.add_routes(edit router)
  sample.add_routes(edit router)
  season.add_routes(edit router)
  shared_fields.add_routes(edit router)
  standings.add_routes(edit router)
  tips.add_routes(edit router)
  upcoming.add_routes(edit router)
  weather.add_routes(edit router)
  backend.add_sign_out(edit router, database)
  router.background(() => account_mail.send_codes(database))
  router.background(() => account_mail.send_links(database))
}

// Says who sent each request.
pub fn identify(request: backend.Credentials) -> backend.Identity {
  backend.identify(request, database.members())
}
