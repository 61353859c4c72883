// What a player does during the game.
import calls
import server/backend { Now, User }
import ../share/turns { Choice }
import ./state { State }

// `moves_seen` is how many moves were on the player's screen. It keeps a tab that has fallen behind
// from spending a later turn.
export mutation take_turn(
  user: User,
  edit db: State,
  now: Now,
  code: Text,
  moves_seen: Int,
  choice: Choice,
) {
  var booth = db.booth_to_see(user, code)
  seat = state.own_seat(user, booth)
  var game = booth.game else fail calls.invalid("The game hasn't started yet.")
  if game.move_count() != moves_seen {
    fail calls.invalid("The game has moved on since you looked, so no coins were spent.")
  }

  game.play(seat, choice) catch refusal { fail calls.invalid(refusal.message) }
  booth.advance(game, now)
  db.put_booth(code, booth)
}

export mutation give_up(user: User, edit db: State, now: Now, code: Text) {
  var booth = db.booth_to_see(user, code)
  seat = state.own_seat(user, booth)
  var game = booth.game else fail calls.invalid("The game hasn't started yet.")
  was_their_turn = game.turn == seat
  game.give_up(seat) catch refusal { fail calls.invalid(refusal.message) }
  if was_their_turn { booth.advance(game, now) } else { booth.game = game }
  db.put_booth(code, booth)
}

// A page counts a turn down from this, since its own clock may be wrong.
export query time(_user: User, now: Now) -> Moment { now }
