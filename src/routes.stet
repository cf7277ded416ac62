// The server's routes.
import server/backend
import server/http
import ./account
import ./account_mail
import ./adults
import ./balances
import ./closures
import ./contacts
import ./coverage
import ./days
import ./home
import ./households
import ./letters
import ./matches
import ./navigation
import ./own_swaps
import ./people
import ./reset
import ./roster
import ./school
import ./state { database }
import ./swaps

pub fn config() -> http.Config {
  http.Config {
    logged_params: ["id"],  // The log shows each mutation's id, so it mustn't be a secret.
  }
}

// A file's add_routes serves its queries and mutations.
pub fn add(edit router: backend.Router) {
  account.add_routes(edit router)
  adults.add_routes(edit router)
  balances.add_routes(edit router)
  closures.add_routes(edit router)
  contacts.add_routes(edit router)
  coverage.add_routes(edit router)
  days.add_routes(edit router)
  home.add_routes(edit router)
  households.add_routes(edit router)
  matches.add_routes(edit router)
  navigation.add_routes(edit router)
  own_swaps.add_routes(edit router)
  people.add_routes(edit router)
  reset.add_routes(edit router)
  roster.add_routes(edit router)
  school.add_routes(edit router)
  swaps.add_routes(edit router)
  backend.add_sign_out(edit router, database)
  router.background(() => account_mail.send_codes(database))
  router.background(() => account_mail.send_links(database))
  router.background(() => letters.deliver_all())
}

// Says who sent each request.
pub fn identify(request: backend.Credentials) -> backend.Identity {
  backend.identify(request, database.members())
}
