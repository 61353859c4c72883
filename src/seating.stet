// Sitting down at a booth, and getting up again before its game starts.
import calls
import server/backend { User }
import ./state { State }

export mutation sit(user: User, edit db: State, code: Text) {
  var booth = db.booth_to_see(user, code)
  if state.seat_refusal(user, booth) is some(reason) { fail calls.forbidden(reason) }
  db.check_room_for_booth(user)
  booth.players.push(:person(user.id))
  db.put_booth(code, booth)
}

export mutation leave(user: User, edit db: State, code: Text) {
  var booth = db.waiting_booth(user, code)
  if booth.host_id == user.id {
    fail calls.invalid("You're the host, so close the booth instead.")
  }

  booth.unseat(:person(user.id))
  db.put_booth(code, booth)
}
