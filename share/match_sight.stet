// A match that's being played, or is over, as one of its players sees it.
import ./sight { Sight }
import ./turns { Seat }

pub data Diner { key id: Text, name: Text, is_you: Bool, is_host: Bool, is_regular: Bool }

pub data MatchSight {
  diners: List<Diner>,  // by seat
  wall_count: Int,
  earlier: List<Sight>,
  sight: Sight,  // The wall that's being played, or else the last to have ended.
  left: List<Seat>,
  awaited: List<Seat>,
  is_over: Bool,
  deadline: Moment?,
  rematch_host: Text?,
}

// Which wall it's on, counted from 0.
pub fn MatchSight.wall_index(self) -> Int { @earlier.size }

// The walls that have begun, in order.
pub fn MatchSight.walls(self) -> List<Sight> { @earlier + [@sight] }

pub fn MatchSight.name_at(self, seat: Int) -> Text {
  if seat == @sight.seat { "You" } else { @diners[seat].name }
}
