// What a host does before the game.
import calls
import server/backend { Tx, User }
import ./booth { Booth }
import ./chance
import ./menu
import ./state { State }

// Opens a booth, and returns its code.
export mutation open(user: User, edit db: State, edit tx: Tx) -> Text {
  db.check_room_for_booth(user)
  var rng = chance.new_rng(edit tx)
  booth = Booth { host_id: user.id, wall: menu.surprise(edit rng), players: [:person(user.id)] }
  db.add_booth(edit tx, booth)
}

export mutation close(user: User, edit db: State, code: Text) {
  _ = db.booth_to_host(user, code)
  db.remove_booth(code)
}

export mutation remove_player(user: User, edit db: State, code: Text, player_id: Text) {
  var booth = db.booth_to_host(user, code)
  if player_id == user.id {
    fail calls.invalid("You're the host, so close the booth instead.")
  }

  if not booth.players.any(player => player.id() == player_id) {
    fail calls.invalid("They've already left.")
  }

  booth.unseat(player_id)
  booth.barred.push(player_id)
  db.put_booth(code, booth)
}
