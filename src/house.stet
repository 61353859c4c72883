// The house plays for the regulars, and calls time on people, so that no game waits for ever.
import server/backend { Tx }
import server/jobs
import ../share/turns { Seat }
import ./chance
import ./game { Game }
import ./regulars { Regular }
import ./state { State, database }

// Runs until the server stops.
pub fn keep_games_moving() { jobs.when_due(database, db => db.deadlines(), move_along) }

// The next turn's clock starts now, and not when this one was due. So however long the server was
// down, that costs a game just one turn.
fn move_along(edit db: State, edit tx: Tx, code: Str) {
  var booth = db.overdue_booth(code, tx.now) else panic("only a booth that's due is moved along")
  var game = booth.game else panic("only a game has a deadline")
  seat = game.turn else panic("a game that's over has no deadline")
  match booth.players[seat] {
    :person(_) => game.miss_turn()
    :regular(regular) => play_for(regular, seat, edit game, edit tx)
  }

  booth.advance(game, tx.now)
  db.put_booth(code, booth)
}

fn play_for(regular: Regular, seat: Seat, edit game: Game, edit tx: Tx) {
  // A regular looks only from their own seat, and makes the one move that they chose from there.
  claim before Game.seen_by(_, viewer) { viewer == seat }
  claim before Game.play(_, mover, made) {
    mover == seat and last Regular.choose returned chosen and made == chosen
  }

  claim Game.play.calls.size <= 1

  var rng = chance.new_rng(edit tx)
  choice = regular.choose(game.seen_by(seat), edit rng)
  game.play(seat, choice) catch _ { panic("a regular only chooses a move that's allowed") }
}
