// Legs, matches and booths as plain values, for the tests that need no server.
import ../../share/pie { Slot, WallCount, plain_wall, sample_wall }
import ../../share/turns { Choice, StartingCoins }
import ../booth { Booth, Players }
import ../leg { Leg }
import ../matches { Match }

pub fn new_leg(players: Int, coins: StartingCoins = 12) -> Leg {
  Leg(sample_wall(), players, coins, 0)
}

// Makes each choice for whoever's turn it is.
pub fn take_turns(edit leg: Leg, choices: [Choice]) {
  for choice in choices { leg.play(leg.turn else panic("the leg is over"), choice) }
}

pub fn plain_match(wall_count: WallCount, players: Int, coins: StartingCoins) -> Match {
  Match(wall_count, Leg(plain_wall(), players, coins, 1))
}

// Takes each of these slices for whoever's turn it is.
pub fn take_slices(edit contest: Match, slots: [Slot]) {
  for slot in slots {
    contest.play(contest.current.turn else panic("it's over"), :drop(slot, 1))
  }
}

// A match that has just finished its plain wall, and has the sample wall to come.
pub fn booth_in_break(players: Players) -> Booth {
  var contest = plain_match(2, players.size, coins: 9)
  take_slices(edit contest, [0, 1, 2, 3, 4, 5])
  Booth {
    host_id: "ann",
    walls: [plain_wall(), sample_wall()],
    players,
    contest,
    since: Moment.epoch(),
  }
}
