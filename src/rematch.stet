// Playing again. The first player to ask hosts the next booth, and the rest follow if they like.
import calls
import server/backend { Tx, User }
import ./booth { Booth }
import ./hosting
import ./seating
import ./state { State }

// Returns the next booth's code.
export mutation join(user: User, edit db: State, edit tx: Tx, code: Text) -> Text {
  // It always leads to a game that's still to be played, or being played.
  claim if succeeds {
    db.saved_booth(result) is some(joined) and not joined.is_finished()
  }

  var finished = db.booth_to_see(user, code)
  if not finished.is_finished() { fail calls.invalid("Finish this game first.") }

  if next_booth(db, user, finished) is some((next_code, next)) {
    if state.seat_refusal(user, next) is none { seating.sit(user, edit db, next_code) }
    return next_code
  }

  regulars = finished.players.filter(player => player is :regular(_))
  new_code = hosting.open_with(user, edit db, edit tx, finished.rules, regulars)
  finished.rematch = new_code
  db.put_booth(code, finished)
  new_code
}

pub fn host_id(db: State, user: User, finished: Booth) -> Text? {
  (_, next) = try next_booth(db, user, finished)
  next.host_id
}

// This is none if that booth has been closed, has started without this user, or has finished.
fn next_booth(db: State, user: User, finished: Booth) -> (Text, Booth)? {
  code = try finished.rematch
  booth = db.booth_to_see(user, code) catch _ { return none }
  if booth.is_finished() { return none }
  (code, booth)
}
