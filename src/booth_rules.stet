// How a saved booth may change. `State.rules` asks each of these about every change, with the booth
// as it was and as it is. Either is none if the booth doesn't exist then.
import ../share/turns { Seat }
import ./booth { Booth, Player }
import ./leg { Leg }

// Who is making the change, and when. The house's id is "".
pub data Caller { id: Text, now: Moment }

// ## Hosting

pub fn keeps_its_host(before: Booth?, after: Booth?, caller: Caller) -> Bool {
  booth = after else return true
  booth.host_id == (before?.host_id else caller.id)
}

pub fn only_host_sets_up(before: Booth?, after: Booth?, caller: Caller) -> Bool {
  was = before else return true
  if was.host_id == caller.id { return true }
  booth = after else return was.is_finished()
  (booth.contest is none) == (was.contest is none)
    and booth.walls == was.walls
    and booth.rules == was.rules
    and booth.barred == was.barred
    and was.players.all(player => player == :person(caller.id) or booth.players.has(player))
}

// ## A match's course

// The match is the one that the lobby showed, and the player after the host's first seat begins it.
pub fn match_starts_as_posted(before: Booth?, after: Booth?, _: Caller) -> Bool {
  booth = after else return true
  contest = booth.contest else return true
  lobby = before else return false
  if lobby.contest is not none { return true }

  leg = contest.current
  booth.players == lobby.players
    and booth.rules == lobby.rules
    and booth.walls == lobby.walls
    and contest.wall_count == lobby.walls.size
    and contest.earlier.is_empty()
    and contest.left.is_empty()
    and leg.absent.is_empty()
    and leg.wall == lobby.walls[0]
    and leg.purses.size == lobby.players.size
    and leg.coins_each == lobby.rules.starting_coins(lobby.walls[0], lobby.players.size)
    and leg.move_count() == 0
    and leg.turn == 1
}

// A match can be deleted whole once it's over, and never before.
pub fn match_only_goes_forward(before: Booth?, after: Booth?, _: Caller) -> Bool {
  was = before else return true
  old_contest = was.contest else return true
  booth = after else return old_contest.is_over()
  booth.players == was.players
    and booth.rules == was.rules
    and booth.walls == was.walls
    and booth.contest is some(contest)
    and contest.continues(old_contest)
}

pub fn finished_walls_stay(before: Booth?, after: Booth?, _: Caller) -> Bool {
  old_contest = before?.contest else return true
  booth = after else return old_contest.is_over()
  contest = booth.contest else return false
  index = old_contest.wall_index()
  index <= contest.wall_index()
    and contest.earlier[..index] == old_contest.earlier
    and (not old_contest.current.is_over() or contest.leg_at(index) == old_contest.current)
}

// A leg with no moves has empty windows, and a full purse for everyone who isn't absent.
pub fn later_walls_begin_as_posted(before: Booth?, after: Booth?, _: Caller) -> Bool {
  was = before else return true
  old_contest = was.contest else return true
  contest = after?.contest else return true
  if contest.wall_index() == old_contest.wall_index() { return true }

  leg = contest.current
  was.walls.get(contest.wall_index()) == leg.wall
    and leg.coins_each == was.rules.starting_coins(leg.wall, was.players.size)
    and leg.purses.size == old_contest.current.purses.size
    and leg.absent == contest.left
    and leg.move_count() == 0
}

// A wall's purses only go down, so they're filled only as it begins.
pub fn nothing_is_given_back(before: Booth?, after: Booth?, _: Caller) -> Bool {
  old_contest = before?.contest else return true
  booth = after else return old_contest.is_over()
  contest = booth.contest else return false
  keeps_coins_and_slices(old_contest.current, contest.leg_at(old_contest.wall_index()))
}

fn keeps_coins_and_slices(was: Leg, leg: Leg) -> Bool {
  claim if leg.has_given_nothing_back(was) { result }

  for seat, purse in was.purses {
    if not (leg.purses.get(seat) is some(left) and left <= purse) { return false }
  }

  for slot, taker in was.takers {
    if taker is not none and leg.takers[slot] != taker { return false }
  }

  true
}

// ## Seats

pub fn people_seat_themselves(before: Booth?, after: Booth?, caller: Caller) -> Bool {
  booth = after else return true
  booth.players.all(player => match player {
    :person(id) => id == caller.id or before?.seat_of(id) is not none
    :regular(_) => booth.host_id == caller.id or before?.players.has(player) == true
  })
}

// The host goes last by having the first seat. A proof starts from any booth at all, so this lets
// off one where they didn't have it, though none can be opened that way.
pub fn host_keeps_first_seat(before: Booth?, after: Booth?, _: Caller) -> Bool {
  booth = after else return true
  if before is some(was) and was.players.first() != :person(was.host_id) { return true }
  booth.players.first() == :person(booth.host_id)
}

pub fn removed_stay_out(before: Booth?, after: Booth?, _: Caller) -> Bool {
  was = before else return true
  booth = after else return true
  was.barred.all(id => {
    booth.barred.has(id) and (was.players.has(:person(id)) or not booth.players.has(:person(id)))
  })
}

// ## Who may move

// The house may only move for the player whose time has run out. A wall begins with no moves, so
// this and the rules below look at the wall that the match was on.
pub fn players_make_own_moves(before: Booth?, after: Booth?, caller: Caller) -> Bool {
  contest = after?.contest else return true
  was = before else return contest.current.move_count() == 0
  old_contest = was.contest else return contest.current.move_count() == 0
  leg = contest.leg_at(old_contest.wall_index())
  new_moves = leg.move_count() - old_contest.current.move_count()
  if new_moves <= 0 { return true }

  (is_house, mover) = (is_house_on_time(was, caller), leg.last_mover())
  new_moves == 1
    and (mover == was.seat_of(caller.id) or (is_house and mover == old_contest.current.turn))
}

// The house only steps in once the time has run out.
fn is_house_on_time(was: Booth, caller: Caller) -> Bool {
  caller.id == "" and was.deadline() is some(deadline) and deadline <= caller.now
}

// The house has no seat. It chooses for its regulars, but for a person it only counts a missed
// turn.
pub fn house_only_calls_time(before: Booth?, after: Booth?, caller: Caller) -> Bool {
  was = before else return true
  if was.seat_of(caller.id) is not none { return true }
  var old_contest = was.contest else return true
  booth = after else return old_contest.is_over()
  contest = booth.contest else return false
  leg = contest.leg_at(old_contest.wall_index())
  if leg == old_contest.current { return true }
  if old_contest.current.turn is some(seat) and was.players.get(seat) is some(:regular(_)) {
    return true
  }

  old_contest.miss_turn()
  leg == old_contest.current
}

pub fn players_speak_for_themselves(before: Booth?, after: Booth?, caller: Caller) -> Bool {
  was = before else return true
  old_contest = was.contest else return true
  contest = after?.contest else return true
  own = was.seat_of(caller.id)
  contest.left.all(seat => old_contest.left.has(seat) or own == seat)
    and contest.ready.all(seat => old_contest.ready.has(seat) or own == seat)
}

// ## The clock

// The next wall waits for each person who's still in, until their time runs out. It can begin in
// the change by which the last of them presses Ready.
pub fn break_is_not_cut_short(before: Booth?, after: Booth?, caller: Caller) -> Bool {
  was = before else return true
  old_contest = was.contest else return true
  contest = after?.contest else return true
  if contest.wall_index() == old_contest.wall_index() { return true }

  if not old_contest.current.is_over() {
    return has_everyone_spoken(was, contest.left, old_contest.ready, none)
  }

  is_house_on_time(was, caller)
    or has_everyone_spoken(was, contest.left, old_contest.ready, :person(caller.id))
}

fn has_everyone_spoken(booth: Booth, left: [Seat], ready: [Seat], speaker: Player?) -> Bool {
  claim result == every seat, player in booth.players {
    player is :regular(_) or left.has(seat) or ready.has(seat) or speaker == player
  }

  for seat, player in booth.players {
    has_spoken = left.has(Seat(seat)) or ready.has(Seat(seat)) or speaker == player
    if player is :person(_) and not has_spoken { return false }
  }

  true
}

// The clock starts with each wall, and again when the player whose turn it is has moved, which may
// begin a break. It stops when the match ends. The house can also restart one that has run out, as
// it does after an outage.
pub fn turn_has_full_clock(before: Booth?, after: Booth?, caller: Caller) -> Bool {
  booth = after else return true
  contest = booth.contest else return true
  was = before else return booth.since == caller.now
  old_contest = was.contest else return booth.since == caller.now
  leg = contest.current
  is_new_turn = contest.wall_index() != old_contest.wall_index()
    or (leg.move_count() > old_contest.current.move_count()
      and leg.last_mover() == old_contest.current.turn)

  if is_new_turn or (contest.is_over() and not old_contest.is_over()) {
    return booth.since == caller.now
  }

  was.since == booth.since
    or (is_house_on_time(was, caller) and contest == old_contest and booth.since == caller.now)
}
