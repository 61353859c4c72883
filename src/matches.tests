import ../share/pie { plain_wall }
import ./helpers/offline { plain_match, take_slices }

test "a match has a break after each wall but the last, and each wall has fresh purses" {
  var contest = plain_match(2, players: 2, coins: 9)
  expect contest.press_ready(0) fails MatchRefusal.wall_not_over
  take_slices(edit contest, [0, 1, 2, 3, 4, 5])
  expect contest.is_in_break() and not contest.is_over()
  expect contest.play(1, :peek(0)) fails MatchRefusal.in_leg(:wall_over)
  for _ in 0..2 { contest.press_ready(0) }
  expect contest.ready == [0]

  first = copy contest.current
  contest.begin_next_wall(plain_wall(), 4)
  expect contest.current.purses == [4, 4] and contest.current.takers.all(taker => taker is none)
  expect contest.ready.is_empty()
  take_slices(edit contest, [0, 1, 2, 3, 4, 5])
  expect contest.is_over() and not contest.is_in_break() and contest.earlier == [first]
  expect contest.press_ready(0) fails MatchRefusal.game_over
  expect contest.play(1, :peek(0)) fails MatchRefusal.game_over
}

test "the first turn goes round the booth, and passes over a leaver without shifting later walls" {
  (players, leavers, expected): (Int, List<Seat>, List<Seat?>) = each(
    (2, [], [1, 0, 1, 0, 1, 0]),
    (6, [], [1, 2, 3, 4, 5, 0]),
    (3, [2], [1, 0, 0, 1, 0, 0]),
    (4, [0, 3], [1, 2, 1, 1, 1, 2]),
  )

  var contest = plain_match(6, players, coins: 9), firsts = List<Seat?>()
  for seat in leavers { contest.give_up(seat) }
  loop {
    firsts.push(contest.current.turn)
    for seat, purse in contest.current.purses {
      expect purse == if leavers.has(seat) { 0 } else { 9 }
    }

    take_slices(edit contest, [0, 1, 2, 3, 4, 5])
    if contest.is_over() { break }
    contest.begin_next_wall(plain_wall(), 9)
  }

  expect firsts == expected
}

test "a player with an empty purse can give up only while a wall is still to come" {
  var contest = plain_match(2, players: 3, coins: 1)
  take_slices(edit contest, [0, 1])
  contest.give_up(2)
  expect contest.give_up(2) fails MatchRefusal.already_left
  expect contest.current.turn == 0
  take_slices(edit contest, [2])
  expect contest.press_ready(2) fails MatchRefusal.already_left

  contest.begin_next_wall(plain_wall(), 1)
  take_slices(edit contest, [0])
  expect contest.give_up(each(0, 2)) fails MatchRefusal.in_leg(:no_coins)
}

test "giving up in a break leaves the wall as it was, and the last to do so ends the match" {
  var contest = plain_match(3, players: 2, coins: 9)
  take_slices(edit contest, [0, 1, 2, 3, 4, 5])
  finished = copy contest.current
  contest.give_up(1)
  expect contest.is_in_break()
  contest.give_up(0)
  expect contest.is_over() and contest.current == finished
}

test "someone whose purse is merely empty is still in when the others give up" {
  var contest = plain_match(2, players: 2, coins: 1)
  take_slices(edit contest, [0])
  contest.give_up(0)
  expect contest.is_in_break()
}
