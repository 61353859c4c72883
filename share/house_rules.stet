// What a host decides about a game, besides its slices.
import ./pie { Wall, WallCount }
import ./turns { StartingCoins, min_players }

pub table Pace | limit: Duration | title: Str {
  brisk        | 30s             | "30 seconds"
  relaxed      | 2m              | "2 minutes"
  daily        | 24h             | "1 day"
}

// If `coins_each` is none, the house works it out from each wall's prices and the number of seats.
pub data HouseRules {
  coins_each: StartingCoins? = none,
  pace: Pace = :relaxed,
  wall_count: WallCount = 1,
}

// The house shares out a quarter more than the whole wall costs, which leaves a little for peeks
// and overpaying, but not enough to be careless.
pub fn HouseRules.starting_coins(self, wall: Wall, player_count: Int) -> StartingCoins {
  claim if @coins_each is some(chosen) { result == chosen }

  // Otherwise it's the smallest equal share that comes to five quarters of the wall's price.
  claim if @coins_each is none and player_count >= min_players {
    4 * player_count * (result - 1)
      < 5 * wall.sum(slice => slice.price)
      <= 4 * player_count * result
  }

  if @coins_each is some(coins) { return coins }
  wall_price = wall.sum(slice => slice.price)
  (wall_price * 5).ceil_div(4 * max(player_count, min_players))
}
