// The server's routes.
import server/backend
import server/http
import ./account
import ./account_mail
import ./board
import ./computer_players
import ./games
import ./lobby
import ./turns
import ./rematch
import ./reset
import ./state { database }

pub fn config() -> http.Config { http.Config {} }

// A file's add_routes serves its queries and mutations.
pub fn add(edit router: backend.Router) {
  account.add_routes(edit router)
  board.add_routes(edit router)
  games.add_routes(edit router)
  lobby.add_routes(edit router)
  rematch.add_routes(edit router)
  reset.add_routes(edit router)
  turns.add_routes(edit router)
  backend.add_sign_out(edit router, database)
  computer_players.add_jobs(edit router)
  router.background(() => account_mail.send_codes(database))
  router.background(() => account_mail.send_links(database))
}

// Says who sent each request.
pub fn identify(request: backend.Credentials) -> backend.Identity {
  backend.identify(request, database.members())
}
