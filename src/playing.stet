// What a player does during the game.
import calls
import server/backend { User }
import ../share/turns { Choice }
import ./state { State }

// `moves_seen` is how many moves were on the player's screen. It keeps a tab that has fallen behind
// from spending a later turn.
export mutation take_turn(user: User, edit db: State, code: Text, moves_seen: Int, choice: Choice) {
  var booth = db.booth_to_see(user, code)
  seat = state.own_seat(user, booth)
  var game = booth.game else fail calls.invalid("The game hasn't started yet.")
  if game.move_count() != moves_seen {
    fail calls.invalid("The game has moved on since you looked, so no coins were spent.")
  }

  game.play(seat, choice) catch refusal { fail calls.invalid(refusal.message) }
  booth.game = game
  db.put_booth(code, booth)
}
