// Starts the server, which embeds the built page. Its settings are HOST, PORT, HOSTS, DATA,
// STET_BEHIND_PROXY, ADMIN_EMAIL, ADMIN_PASSWORD and those in mail_settings.stet.

import cores
import settings
import system
import server/backend
import server/built_page
import server/compression
import server/config
import server/earlier_pages
import server/http
import server/saved_state
import server/session
import ./account
import ./booths
import ./leg
import ./guests
import ./house
import ./my_games
import ./people
import ./playing
import ./privacy
import ./rematch
import ./routes
import ./seating
import ./state { database }

// A leg's moves are private, but code that holds a leg can still find them out: by asking for
// another seat's view, by trying a drop on a copy, or by comparing it with another leg. So only
// these are handed one. Before you list another, add it to privacy.stet.
claim never uses state.State.booth_to_see except [
  booths.show,
  playing.take_turn,
  playing.give_up,
  playing.press_ready,
  rematch.join,
  seating.sit,
  state.State.waiting_booth,
]

claim never uses state.State.open_booths except [my_games.open]
claim never uses state.State.finished_booths except [my_games.past]
claim never uses state.State.overdue_booth except [house.move_along]

// And each may only do with it what its job needs.
claim never uses leg.Leg.seen_by except [state.own_sight, state.earlier_sights, house.play_for]
claim never uses state.own_sight except [booths.show, my_games.open, my_games.past]
claim never uses state.earlier_sights except [booths.show, my_games.past]
claim never uses leg.Leg.play except [playing.take_turn, house.play_for]
claim never uses leg.Leg.continues except [state.State.rules]

// Name players to each other by `diners_at`, which tells namesakes apart.
claim never uses account.name_of except [booths.diners_at, account.my_name, people.list]

// A new session replaces a guest's, so the page has to ask first, in site/src/sessions.stet. But
// `change_password` keeps its user, and `enter` is refused if there's a session already.
claim never uses session.begin_with except [
  account.join,
  account.sign_in,
  account.change_password,
  guests.enter,
]

fn main() {
  system.private_file_modes()  // so that this machine's other users can't read what it saves
  host = settings.host("HOST") else "127.0.0.1"
  port = settings.port("PORT") else 8080
  routes.config().validate(host)  // so that a bad setting stops it before it upgrades the data
  var page = built_page.load()
  with saved_state.Store = database.open(state.store_options) {
    // After a deploy, a returning visitor then downloads only what has changed in the scripts.
    earlier_pages.remember(edit page, database.upload_folder().path)
    people.add_first_admin()

    // Up to four cores serve requests. They share what's provided above, and each has its own
    // copy of anything that's created inside this call (stet doc SERVICE.cores).
    cores.each(config.core_count(port), _ => {
      http.serve(
        host,
        port,
        routes.config(),
        routes.identify,
        backend.error_response,
        store: database.upkeep(),
        router => {
          routes.add(edit router)

          router.public_page("GET /*", page)
          router.health("/healthz", () => true)
        },
        order: compression.Gzipped(),
      )
    })
  }
}
