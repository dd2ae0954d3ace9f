// The server's routes.
import server/backend
import server/http
import ./account
import ./account_mail
import ./cashier
import ./ledger
import ./notices
import ./office
import ./orders
import ./payday
import ./people
import ./price_list
import ./reset
import ./state { database }
import ./weaving

pub fn config() -> http.Config {
  http.Config {
    calls_per_tenant: 64,   // Anyone can join, so no one account may tie up the server.
    logged_params: ["id"],  // The log shows each mutation's id, so it mustn't be a secret.
  }
}

// A file's add_routes serves its queries and mutations.
pub fn add(edit router: backend.Router) {
  account.add_routes(edit router)
  cashier.add_routes(edit router)
  ledger.add_routes(edit router)
  office.add_routes(edit router)
  orders.add_routes(edit router)
  payday.add_routes(edit router)
  people.add_routes(edit router)
  price_list.add_routes(edit router)
  reset.add_routes(edit router)
  weaving.add_routes(edit router)
  backend.add_sign_out(edit router, database)
  router.background(() => account_mail.send_codes(database))
  router.background(() => account_mail.send_links(database))
  notices.add_senders(edit router)
}

// Says who sent each request.
pub fn identify(request: backend.Credentials) -> backend.Identity {
  backend.identify(request, database.members())
}
