// One wall's play, as a player sees it. This is all that their page, or a regular, has to go on.
import ./pie { Slot, Wall }
import ./turns { Handful, Seat }

pub data Glimpse { slot: Slot, total: Int }

// Whatever this player may not know is none.
pub type Action =
  | dropped(slot: Slot?, coins: Handful)
  | opened(slot: Slot, coins: Handful)
  | peeked(glimpse: Glimpse?)
  | missed
  | gave_up(coins: Int)
  | timed_out(coins: Int)  // A miss that cost the whole purse.

pub fn Action.coins_heard(self) -> Int {
  match self {
    :dropped(_, coins) | :opened(_, coins) => coins
    else => 0
  }
}

pub data Event { seat: Seat, action: Action }

pub data Sight {
  seat: Seat,  // whose sight this is
  wall: Wall,
  purses: List<Int>,    // by seat
  takers: List<Seat?>,  // by slot
  turn: Seat?,          // This is none once the wall is over.
  events: List<Event>,  // oldest first
}
