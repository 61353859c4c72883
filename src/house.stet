// The house plays for the regulars, and calls time on people, so that no game waits for ever.
import server/backend { Tx }
import server/jobs
import ../share/turns { Seat }
import ./booth { Booth }
import ./booth_rules { Caller }
import ./chance
import ./leg { Leg }
import ./matches { Match }
import ./regulars { Regular }
import ./state { State, database }

// Runs until the server stops.
pub fn keep_games_moving() {
  up_since = Clock.now()
  jobs.when_due(
    database,
    db => db.deadlines(),
    (db, tx, code) => move_along(edit db, edit tx, code, up_since),
  )
}

// The next clock starts now, and not when this one ran out, so a late step shortens nobody's turn.
fn move_along(edit db: State, edit tx: Tx, code: Str, up_since: Moment) {
  // An overdue break ends, at no cost to anyone. A person's turn that was overdue when the server
  // started begins again, and nothing else changes. Any other overdue turn is taken.
  claim if (old db).saved_booth(code) is some(was) and was.contest is some(old_contest) {
    db.saved_booth(code) is some(saved)
      and saved.contest is some(new_contest)
      and match old_contest.current.turn {
        none => new_contest.earlier == old_contest.earlier + [old_contest.current]
          and new_contest.left == old_contest.left
        some(turn)
          if was.players.get(turn) is some(:person(_))
            and was.since + was.rules.pace.limit <= up_since =>
              identical(saved, Booth { ..was, since: tx.now })
        else => new_contest.leg_at(old_contest.wall_index()).move_count()
          == old_contest.current.move_count() + 1
      }
  }

  // A move that ends a wall doesn't skip the break, unless only regulars are left.
  claim if old tx.user_id == "" {
    booth_rules.break_is_not_cut_short((old db).saved_booth(code), db.saved_booth(code), Caller {
      id: "",
      now: old tx.now,
    })
  }

  var booth = db.overdue_booth(code, tx.now) else panic("only a booth that's due is moved along")
  var contest = booth.contest else panic("only a match has a deadline")
  seat = contest.current.turn else {
    booth.end_break(tx.now)
    return db.put_booth(code, booth)
  }

  // They couldn't play while the server was down, so their turn begins again.
  if booth.players[seat] is :person(_) and booth.is_overdue(up_since) {
    booth.restart_clock(tx.now)
    return db.put_booth(code, booth)
  }

  match booth.players[seat] {
    :person(_) => contest.miss_turn()
    :regular(regular) => play_for(regular, seat, edit contest, edit tx)
  }

  booth.restart_clock(tx.now)
  booth.record(contest, tx.now)
  db.put_booth(code, booth)
}

fn play_for(regular: Regular, seat: Seat, edit contest: Match, edit tx: Tx) {
  // A regular looks only from their own seat, and makes the one move that they chose from there.
  claim before Leg.seen_by(_, viewer) { viewer == seat }
  claim before Leg.play(_, mover, made) {
    mover == seat and last Regular.choose returned chosen and made == chosen
  }

  claim Leg.play.calls.size <= 1

  var rng = chance.new_rng(edit tx)
  choice = regular.choose(contest.current.seen_by(seat), edit rng)
  contest.play(seat, choice) catch _ { panic("a regular only chooses a move that's allowed") }
}
