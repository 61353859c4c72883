// Starting a game and playing it, by the server's calls.
import calls { Edit }
import server/scenarios { TestClient }
import ../../share/house_rules { HouseRules, Pace }
import ../../share/pie { Wall, WallCount, plain_wall }
import ../../share/sight { Sight }
import ../../share/turns { Choice, StartingCoins }
import ../booths { Round }
import ../hosting
import ../playing
import ./lobbies { booth_with, starting, stock, stock_sample_wall }
import ./users { joined }

// A game at the sample wall, with its players by seat.
pub data Party { code: Text, players: List<TestClient> }

// The first of `names` is the host.
pub fn party_of(names: [Str], coins: StartingCoins = 12) -> Party {
  party_with(names.map(name => joined(name)), coins)
}

pub fn party_with(players: [TestClient], coins: StartingCoins = 12) -> Party {
  host = players[0]
  code = booth_with(host, players[1..])
  stock_sample_wall(host, code)
  rules = Edit.of(HouseRules {}, HouseRules { coins_each: coins })
  _ = host.send(Server.hosting.set_rules(code, rules))
  host.send(starting(host, code))
  Party { code, players }
}

// The first of `players` is the host.
pub fn match_at(
  walls: [Wall],
  players: [TestClient],
  coins: StartingCoins?,
  pace: Pace = :relaxed,
) -> Party {
  (host, code) = (players[0], booth_with(players[0], players[1..]))
  rules = HouseRules { coins_each: coins, pace, wall_count: walls.size }
  _ = host.send(Server.hosting.set_rules(code, Edit.of(HouseRules {}, rules)))
  stock(host, code, walls)
  host.send(starting(host, code))
  Party { code, players }
}

pub fn plain_party(wall_count: WallCount, names: [Str], coins: StartingCoins) -> Party {
  match_at(List.filled(wall_count, plain_wall()), names.map(name => joined(name)), coins)
}

// Ann and Bo have 9 coins each, and it's Bo's turn.
pub fn party_at(pace: Pace) -> Party {
  (ann, bo) = (joined("ann"), joined("bo"))
  (code, rules) = (booth_with(ann, [bo]), HouseRules { coins_each: 9, pace })
  _ = ann.send(Server.hosting.set_rules(code, Edit.of(HouseRules {}, rules)))
  ann.send(starting(ann, code))
  Party { code, players: [ann, bo] }
}

pub fn Party.round(self, seat: Int) -> Round {
  :started(round) = @players[seat].send(Server.booths.show(@code)) else panic("it hasn't started")
  round
}

pub fn Party.sight(self, seat: Int) -> Sight { @round(seat).sight }

pub fn time_left(party: Party) -> Duration {
  (party.round(0).deadline else panic("the game is over"))
    - party.players[0].send(Server.playing.time())
}

// Makes each choice for whoever's turn it is.
pub fn Party.take_turns(self, choices: [Choice]) {
  for choice in choices {
    round = @round(0)
    sight = round.sight
    player = @players[sight.turn else panic("the game is over")]
    player.send(Server.playing.take_turn(@code, round.earlier.size, sight.events.size, choice))
  }
}

// Drops a coin in each of these windows, counted from 1, for whoever's turn it is.
pub fn take_numbers(party: Party, numbers: [Int]) {
  party.take_turns(numbers.map(number => Choice.drop(number - 1, 1)))
}

pub fn get_ready(party: Party, seats: [Int]) {
  for seat in seats {
    party.players[seat].send(Server.playing.press_ready(party.code, party.round(seat).earlier.size))
  }
}
