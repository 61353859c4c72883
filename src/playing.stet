// What a player does during the game.
import calls
import server/backend { Now, User }
import ../share/turns { Choice, Seat }
import ./booth { Booth }
import ./matches { Match }
import ./state { State }

// `wall_seen` is the index of the wall on the player's screen, and `moves_seen` is how many moves
// it had. They keep a tab that has fallen behind from spending a later turn.
export mutation take_turn(
  user: User,
  edit db: State,
  now: Now,
  code: Text,
  wall_seen: Int,
  moves_seen: Int,
  choice: Choice,
) {
  spec was = (old db).saved_booth(code)
  spec mover = was?.seat_of(user.id)

  // It's accepted exactly when the rules allow it, and the player has seen every move.
  claim succeeds
    == (was?.contest is some(old_contest)
      and mover is some(own)
      and old_contest.current.allows(own, choice)
      and old_contest.wall_index() == wall_seen
      and old_contest.current.move_count() == moves_seen)

  // What's saved is the caller's own move, with the window and the coins that they asked for.
  claim if succeeds and was?.contest is some(old_contest) and mover is some(own) {
    db.saved_booth(code)?.contest is some(saved)
      and saved.leg_at(wall_seen).is_after(old_contest.current, own, choice)
  }

  // The choice is kept in the leg, and copied nowhere that a rival could read it.
  claim if succeeds and was is some(before) and db.saved_booth(code) is some(after) {
    identical(after, Booth { ..before, contest: after.contest, since: now })
  }

  claim identical(db.names, old db.names)
  claim every other: Text {
    other == code or identical(db.saved_booth(other), (old db).saved_booth(other))
  }

  var (booth, contest, seat) = own_match(db, user, code)
  if contest.wall_index() != wall_seen or contest.current.move_count() != moves_seen {
    fail calls.invalid("The game has moved on since you looked, so no coins were spent.")
  }

  contest.play(seat, choice) catch refusal { fail calls.invalid(refusal.message()) }
  booth.restart_clock(now)
  booth.record(contest, now)
  db.put_booth(code, booth)
}

export mutation give_up(user: User, edit db: State, now: Now, code: Text) {
  spec was = (old db).saved_booth(code)
  spec leaver = was?.seat_of(user.id)

  claim succeeds
    == (was?.contest is some(old_contest) and leaver is some(own) and old_contest.may_give_up(own))
  claim if succeeds and was?.contest is some(old_contest) and leaver is some(own) {
    db.saved_booth(code)?.contest is some(saved) and saved.is_after_giving_up(old_contest, own)
  }

  var (booth, contest, seat) = own_match(db, user, code)
  was_their_turn = contest.current.turn == seat
  contest.give_up(seat) catch refusal { fail calls.invalid(refusal.message()) }
  if was_their_turn or contest.is_over() { booth.restart_clock(now) }
  booth.record(contest, now)
  db.put_booth(code, booth)
}

// `wall_seen` keeps a tab that shows an earlier break from hurrying its player through this one.
export mutation press_ready(user: User, edit db: State, now: Now, code: Text, wall_seen: Int) {
  spec was = (old db).saved_booth(code)

  claim succeeds
    == (was?.contest is some(old_contest)
      and was?.seat_of(user.id) is some(own)
      and old_contest.is_in_break()
      and old_contest.wall_index() == wall_seen
      and not old_contest.left.has(own))

  // The caller is no longer awaited, and the break goes on only if someone else is.
  claim if succeeds and was?.seat_of(user.id) is some(own) and db.saved_booth(code) is some(saved) {
    not saved.awaited().has(own)
      and (saved.contest?.wall_index() == wall_seen + 1 or not saved.awaited().is_empty())
  }

  var (booth, contest, seat) = own_match(db, user, code)
  if contest.wall_index() != wall_seen {
    fail calls.invalid("The match has moved on to a later wall.")
  }

  contest.press_ready(seat) catch refusal { fail calls.invalid(refusal.message()) }
  booth.record(contest, now)
  db.put_booth(code, booth)
}

// The caller's booth, a copy of its match to change, and their seat.
fn own_match(db: State, user: User, code: Str) -> (Booth, Match, Seat) {
  booth = db.booth_to_see(user, code)
  seat = state.own_seat(user, booth)
  contest = copy (booth.contest else fail calls.invalid("The game hasn't started yet."))
  (booth, contest, seat)
}

// A page counts a turn down from this, since its own clock may be wrong.
export query time(_user: User, now: Now) -> Moment { now }
