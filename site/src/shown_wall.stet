// The wall that a player is looking at, which may be an earlier one than the match is on.
import ../../share/match_sight { MatchSight }
import ../../share/sight { Sight }

pub data ShownWall {
  index: Int,
  sight: Sight,
  names: List<Text>,  // by seat, with "You" for the reader
  is_only_wall: Bool,
}

pub fn ShownWall.new(contest: MatchSight, index: Int) -> ShownWall {
  ShownWall {
    index,
    sight: if index == contest.wall_index() { contest.sight } else { contest.earlier[index] },
    names: List.filled_by(contest.diners.size, seat => contest.name_at(seat)),
    is_only_wall: contest.wall_count == 1,
  }
}
