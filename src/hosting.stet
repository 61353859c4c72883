// What a host does before the game.
import server/backend { Tx, User }
import ./booth { Booth }
import ./chance
import ./menu
import ./state { State }

// Opens a booth, and returns its code.
export mutation open(user: User, edit db: State, edit tx: Tx) -> Text {
  var rng = chance.new_rng(edit tx)
  db.add_booth(edit tx, Booth { host_id: user.id, wall: menu.surprise(edit rng) })
}
