// How a saved booth may change. `State.rules` asks each of these about every change, with the booth
// as it was and as it is. Either is none if the booth doesn't exist then.
import ./booth { Booth, Player }

pub fn keeps_its_host(before: Booth?, after: Booth?, user_id: Str) -> Bool {
  booth = after else return true
  booth.host_id == (before?.host_id else user_id)
}

pub fn only_host_sets_up(before: Booth?, after: Booth?, user_id: Str) -> Bool {
  was = before else return true
  if was.host_id == user_id { return true }
  booth = after else return was.is_finished()
  (booth.contest is none) == (was.contest is none)
    and booth.walls == was.walls
    and booth.rules == was.rules
    and booth.barred == was.barred
    and was.players.all(player => player == :person(user_id) or booth.players.has(player))
}

pub fn people_seat_themselves(before: Booth?, after: Booth?, user_id: Str) -> Bool {
  booth = after else return true
  booth.players.all(player => match player {
    :person(id) => id == user_id or before?.seat_of(id) is not none
    :regular(_) => booth.host_id == user_id or before?.players.has(player) == true
  })
}

// The host goes last by having the first seat. A proof starts from any booth at all, so this lets
// off one where they didn't have it, though none can be opened that way.
pub fn host_keeps_first_seat(before: Booth?, after: Booth?) -> Bool {
  booth = after else return true
  if before is some(was) and was.players.first() != :person(was.host_id) { return true }
  booth.players.first() == :person(booth.host_id)
}

pub fn removed_stay_out(before: Booth?, after: Booth?) -> Bool {
  was = before else return true
  booth = after else return true
  was.barred.all(id => {
    booth.barred.has(id) and (was.players.has(:person(id)) or not booth.players.has(:person(id)))
  })
}

// The game is the one that the lobby showed, and the player after the host's first seat begins it.
pub fn game_starts_as_posted(before: Booth?, after: Booth?) -> Bool {
  booth = after else return true
  contest = booth.contest else return true
  lobby = before else return false
  if lobby.contest is not none { return true }

  game = contest.current
  booth.players == lobby.players
    and booth.rules == lobby.rules
    and booth.walls == lobby.walls
    and contest.wall_count == lobby.walls.size
    and contest.earlier.is_empty()
    and contest.left.is_empty()
    and game.absent.is_empty()
    and game.wall == lobby.walls[0]
    and game.purses.size == lobby.players.size
    and game.coins_each == lobby.rules.starting_coins(lobby.walls[0], lobby.players.size)
    and game.move_count() == 0
    and game.turn == 1
}

// A game can be deleted whole once it's over, and never before.
pub fn game_only_goes_forward(before: Booth?, after: Booth?) -> Bool {
  was = before else return true
  earlier = was.contest else return true
  booth = after else return earlier.is_over()
  booth.players == was.players
    and booth.rules == was.rules
    and booth.walls == was.walls
    and booth.contest is some(contest)
    and contest.continues(earlier)
}

pub fn nothing_is_given_back(before: Booth?, after: Booth?) -> Bool {
  earlier = before?.contest?.current else return true
  booth = after else return earlier.is_over()
  game = booth.contest?.current else return false
  for seat, purse in earlier.purses {
    if not (game.purses.get(seat) is some(left) and left <= purse) { return false }
  }

  for slot, taker in earlier.takers {
    if taker is not none and game.takers[slot] != taker { return false }
  }

  true
}

// The house has no user id. It may only move for the player whose time has run out.
pub fn players_make_own_moves(before: Booth?, after: Booth?, user_id: Str, now: Moment) -> Bool {
  game = after?.contest?.current else return true
  new_moves = game.move_count() - (before?.contest?.current.move_count() else 0)
  if new_moves <= 0 { return true }

  was = before else return false
  is_house = user_id == "" and was.deadline() is some(deadline) and deadline <= now
  mover = game.last_mover()
  new_moves == 1
    and (mover == was.seat_of(user_id) or (is_house and mover == was.contest?.current.turn))
}

// The house has no seat. It chooses for its regulars, but for a person it only counts a missed
// turn.
pub fn house_only_calls_time(before: Booth?, after: Booth?, user_id: Str) -> Bool {
  was = before else return true
  if was.seat_of(user_id) is not none { return true }
  var contest = was.contest else return true
  if after is none { return contest.is_over() }
  if after?.contest == contest { return true }
  if contest.current.turn is some(seat) and was.players.get(seat) is some(:regular(_)) {
    return true
  }

  contest.miss_turn()
  after?.contest == contest
}

// The clock starts with the game, and again when the player whose turn it is has moved. The house
// can also restart one that has run out, as it does after an outage.
pub fn turn_has_full_clock(before: Booth?, after: Booth?, user_id: Str, now: Moment) -> Bool {
  booth = after else return true
  game = booth.contest?.current else return true
  earlier = before?.contest?.current else return booth.since == now
  is_new_turn = game.move_count() > earlier.move_count() and game.last_mover() == earlier.turn
  if is_new_turn { return booth.since == now }

  is_house = user_id == "" and before?.deadline() is some(deadline) and deadline <= now
  before?.since == booth.since or (is_house and game == earlier and booth.since == now)
}
