// The server's routes.
import server/backend
import server/http
import ./account
import ./account_mail
import ./choices
import ./courses
import ./diets
import ./dishes
import ./guests
import ./invitations
import ./menu
import ./offers
import ./plates
import ./potlucks
import ./reset
import ./state { database }
import ./suggestions

// To keep one user from filling the server, add `calls_per_tenant` (`stet doc OVERLOAD`).
pub fn config() -> http.Config {
  http.Config {
    logged_params: ["potluck_id"],  // The log shows these, so they mustn't be secrets.
  }
}

// A file's add_routes serves its queries and mutations.
pub fn add(edit router: backend.Router) {
  account.add_routes(edit router)
  choices.add_routes(edit router)
  courses.add_routes(edit router)
  diets.add_routes(edit router)
  dishes.add_routes(edit router)
  guests.add_routes(edit router)
  invitations.add_routes(edit router)
  menu.add_routes(edit router)
  offers.add_routes(edit router)
  plates.add_routes(edit router)
  potlucks.add_routes(edit router)
  reset.add_routes(edit router)
  suggestions.add_routes(edit router)
  backend.add_sign_out(edit router, database)
  router.background(() => account_mail.send_codes(database))
  router.background(() => account_mail.send_links(database))
}

// Says who sent each request.
pub fn identify(request: backend.Credentials) -> backend.Identity {
  backend.identify(request, database.members())
}
