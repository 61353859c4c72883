// Proves that no reply gives away another player's choice. Nothing calls this code. Each function
// saves a booth with one match and then with another, and compares what a user is told.
import server/backend { Now, User }
import ../share/turns { Choice }
import ./booth { Booth }
import ./booths
import ./matches { Match }
import ./my_games
import ./playing
import ./seating
import ./state { State }

// A refusal can give a secret away too.
type Outcome<T, E> = replied(T) | refused(E)

fn outcome<T, E>(call: fn() -> T fails E) -> Outcome<T, E> {
  :replied(call() catch refusal { return :refused(refusal) })
}

// Someone with no seat mustn't be able to tell any two games apart. This doesn't call `seat_of`, or
// a mistake there would change the rule along with the code.
spec fn must_not_tell(user: User, booth: Booth, real: Match, other: Match) -> Bool {
  every seat, player in booth.players { player != :person(user.id) or real.looks_like(other, seat) }
}

proof fn sees_the_same(user: User, booth: Booth, real: Match, other: Match) {
  claim if must_not_tell(user, booth, real, other) and booth.seat_of(user.id) is some(seat) {
    real.current.seen_by(seat) == other.current.seen_by(seat)
      and identical(real.earlier_seen_by(seat), other.earlier_seen_by(seat))
  }

  if must_not_tell(user, booth, real, other) and booth.seat_of(user.id) is some(own) {
    matches.keeps_every_wall_secret(real, other, own)
  }
}

// `asked` may be any booth, such as the finished one whose rematch this is.
pub fn booth_keeps_secrets(
  edit db: State,
  user: User,
  asked: Text,
  code: Text,
  booth: Booth,
  real: Match,
  other: Match,
) -> ProofOnly<Bool> fails nothing {
  claim result

  proof sees_the_same(user, booth, real, other)
  db.put_booth(code, Booth { ..booth, contest: real })
  first = outcome(() => booths.show(user, db, asked))
  db.put_booth(code, Booth { ..booth, contest: other })
  second = outcome(() => booths.show(user, db, asked))
  proof_only(not must_not_tell(user, booth, real, other) or identical(first, second))
}

// This covers a booth's row in each list. Which rows are listed, and in what order, is only tested.
pub fn lists_keep_secrets(
  edit db: State,
  user: User,
  code: Text,
  booth: Booth,
  real: Match,
  other: Match,
) -> ProofOnly<Bool> fails nothing {
  claim result

  proof sees_the_same(user, booth, real, other)
  (with_real, with_other) = (Booth { ..booth, contest: real }, Booth { ..booth, contest: other })
  db.put_booth(code, with_real)
  first = rows(db, user, code, with_real)
  db.put_booth(code, with_other)
  second = rows(db, user, code, with_other)
  proof_only(not must_not_tell(user, booth, real, other) or identical(first, second))
}

fn rows(db: State, user: User, code: Str, booth: Booth) -> (my_games.OpenGame, my_games.PastGame) {
  (my_games.open_game(db, user, code, booth), my_games.past_game(db, user, code, booth))
}

pub type Attempt =
  | take_turn(wall_seen: Int, moves_seen: Int, choice: Choice)
  | press_ready(wall_seen: Int)
  | give_up
  | sit

// Otherwise a move that's refused would be a free peek.
pub fn refusals_keep_secrets(
  edit db: State,
  user: User,
  now: Now,
  attempt: Attempt,
  code: Text,
  booth: Booth,
  real: Match,
  other: Match,
) -> ProofOnly<Bool> fails nothing {
  claim result

  db.put_booth(code, Booth { ..booth, contest: real })
  first = outcome(() => make(attempt, user, edit db, now, code))
  db.put_booth(code, Booth { ..booth, contest: other })
  second = outcome(() => make(attempt, user, edit db, now, code))
  proof_only(not must_not_tell(user, booth, real, other) or identical(first, second))
}

fn make(attempt: Attempt, user: User, edit db: State, now: Now, code: Text) {
  match attempt {
    :take_turn(wall_seen, moves_seen, choice) =>
      playing.take_turn(user, edit db, now, code, wall_seen, moves_seen, choice)
    :press_ready(wall_seen) => playing.press_ready(user, edit db, now, code, wall_seen)
    :give_up => playing.give_up(user, edit db, now, code)
    :sit => seating.sit(user, edit db, code)
  }
}
