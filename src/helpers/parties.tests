// Starting a game and playing it, by the server's calls.
import calls { Edit }
import server/scenarios { TestClient }
import ../../share/house_rules { HouseRules, Pace }
import ../../share/match_sight { MatchSight }
import ../../share/pie { Wall, WallCount, plain_wall, sample_wall }
import ../../share/sight { Sight }
import ../../share/turns { Choice, StartingCoins }
import ../booths
import ../hosting
import ../playing
import ./lobbies { booth_with, starting, stock }
import ./users { joined }

// A booth, and the people at it by seat.
pub data Party { code: Text, players: List<TestClient> }

// Sets up a game and starts it. The first of `players` is the host, and any regulars sit last. With
// `walls: []` it has `wall_count` random ones.
pub fn party_with(
  players: [TestClient],
  coins: StartingCoins? = 12,
  pace: Pace = :relaxed,
  walls: [Wall] = [sample_wall()],
  wall_count: WallCount = 1,
  regulars: Int = 0,
) -> Party {
  (host, code) = (players[0], booth_with(players[0], players[1..]))
  for _ in 0..regulars { host.send(Server.hosting.add_regular(code)) }
  rules = HouseRules { coins_each: coins, pace, wall_count: max(walls.size, wall_count) }
  _ = host.send(Server.hosting.set_rules(code, Edit.of(HouseRules {}, rules)))
  if not walls.is_empty() { stock(host, code, walls) }
  host.send(starting(host, code))
  Party { code, players }
}

// The same, for new members with these names.
pub fn party_of(
  names: [Str],
  coins: StartingCoins? = 12,
  pace: Pace = :relaxed,
  walls: [Wall] = [sample_wall()],
  regulars: Int = 0,
) -> Party {
  party_with(names.map(name => joined(name)), coins, pace, walls, regulars: regulars)
}

pub fn plain_party(wall_count: WallCount, names: [Str], coins: StartingCoins) -> Party {
  party_of(names, coins, walls: List.filled(wall_count, plain_wall()))
}

pub fn Party.contest(self, seat: Int) -> MatchSight {
  :started(contest) = @players[seat].send(Server.booths.show(@code)) else panic("it hasn't started")
  contest
}

pub fn Party.sight(self, seat: Int) -> Sight { @contest(seat).sight }

pub fn time_left(party: Party) -> Duration {
  (party.contest(0).deadline else panic("the game is over"))
    - party.players[0].send(Server.playing.time())
}

// Makes each choice for whoever's turn it is.
pub fn Party.take_turns(self, choices: [Choice]) {
  for choice in choices {
    contest = @contest(0)
    sight = contest.sight
    player = @players[sight.turn else panic("the game is over")]
    player.send(Server.playing.take_turn(@code, contest.wall_index(), sight.events.size, choice))
  }
}

// Drops a coin in each of these windows, counted from 1, for whoever's turn it is.
pub fn take_numbers(party: Party, numbers: [Int]) {
  party.take_turns(numbers.map(number => Choice.drop(number - 1, 1)))
}

pub fn get_ready(party: Party, seats: [Int]) {
  for seat in seats {
    party.players[seat].send(
      Server.playing.press_ready(party.code, party.contest(seat).wall_index())
    )
  }
}
