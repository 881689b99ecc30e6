// The server's routes.
import server/backend
import server/http
import ./account
import ./account_mail
import ./batches
import ./company
import ./departments
import ./people
import ./replies
import ./reset
import ./state { database }

pub fn config() -> http.Config {
  http.Config {
    logged_params: ["id"],  // the account that an admin's call is about
  }
}

// A file's add_routes serves its queries and mutations.
pub fn add(edit router: backend.Router) {
  account.add_routes(edit router)
  batches.add_routes(edit router)
  company.add_routes(edit router)
  departments.add_routes(edit router)
  people.add_routes(edit router)
  replies.add_routes(edit router)
  reset.add_routes(edit router)
  backend.add_sign_out(edit router, database)
  router.background(() => account_mail.send_links(database))
}

// Says who sent each request.
pub fn identify(request: backend.Credentials) -> backend.Identity {
  backend.identify(request, database.members())
}
