// What the house does by itself, so that no game waits for ever.
import server/backend { Tx }
import server/jobs
import ./state { State, database }

// Runs until the server stops.
pub fn keep_games_moving() { jobs.when_due(database, db => db.deadlines(), move_along) }

// The next turn's clock starts now, and not when this one was due. So however long the server was
// down, that costs a game just one turn.
fn move_along(edit db: State, edit tx: Tx, code: Str) {
  var booth = db.overdue_booth(code, tx.now) else panic("only a booth that's due is moved along")
  var game = booth.game else panic("only a game has a deadline")
  game.miss_turn()
  booth.advance(game, tx.now)
  db.put_booth(code, booth)
}
