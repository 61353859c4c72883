// The players' seats, and what they can do on a turn.
import ./pie { Slot }

pub const min_players = 2
pub const max_players = 6

// A player's place in the order of play, counted from 0.
pub type Seat = Int where 0 <= it < max_players

pub type StartingCoins = Int where 1 <= it <= 99, "Choose from 1 to 99 coins."
pub type Handful = Int where 1 <= it <= 3, "Drop one, two or three coins."

pub type Choice = drop(slot: Slot, coins: Handful) | peek(slot: Slot)
