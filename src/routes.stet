// The server's routes.
import server/backend
import server/http
import ./account
import ./account_mail
import ./booths
import ./guests
import ./hosting
import ./house
import ./my_games
import ./people
import ./playing
import ./rematch
import ./reset
import ./seating
import ./state { database }

pub fn config() -> http.Config {
  http.Config {
    logged_params: ["id"],  // So that the log says whose account the staff changed.
  }
}

// A file's add_routes serves its queries and mutations.
pub fn add(edit router: backend.Router) {
  account.add_routes(edit router)
  booths.add_routes(edit router)
  guests.add_routes(edit router)
  hosting.add_routes(edit router)
  my_games.add_routes(edit router)
  people.add_routes(edit router)
  playing.add_routes(edit router)
  rematch.add_routes(edit router)
  reset.add_routes(edit router)
  seating.add_routes(edit router)
  backend.add_sign_out(edit router, database)
  router.background(() => house.keep_games_moving())
  router.background(() => state.sweep())
  router.background(() => account_mail.send_codes(database))
  router.background(() => account_mail.send_links(database))
}

// Says who sent each request.
pub fn identify(request: backend.Credentials) -> backend.Identity {
  backend.identify(request, database.members())
}
