// Scoring. `takers` says, for each window, who has taken its slice.
import ./pie { Wall }
import ./sight { Sight }
import ./turns { Seat, max_players }

pub fn points(wall: Wall, takers: [Seat?], seat: Int) -> Int {
  claim result == range_list(0, wall.size)
    .sum(slot => if has_slice(takers, seat, slot) { wall[slot].points } else { 0 })

  var total = 0
  for slot, slice in wall {
    if has_slice(takers, seat, slot) { total += slice.points }
  }

  total
}

pub fn has_slice(takers: [Seat?], seat: Int, slot: Int) -> Bool {
  claim result == (0 <= slot < takers.size and takers[slot] is some(taker) and taker == seat)

  takers.get(slot) is some(some(taker)) and taker == seat
}

// A player's points on all of the walls that have begun.
pub fn total(walls: [Sight], seat: Int) -> Int {
  walls.sum(sight => points(sight.wall, sight.takers, seat))
}

// Equal totals share the win, but a total of 0 never wins.
pub fn is_best(walls: [Sight], seat: Int) -> Bool {
  claim result
    == (total(walls, seat) > 0
      and every rival in 0..max_players { total(walls, rival) <= total(walls, seat) })

  own = total(walls, seat)
  for rival in 0..max_players {
    if total(walls, rival) > own { return false }
  }

  own > 0
}

// The seats with the best total first, and ties in seat order.
pub fn ranking(walls: [Sight], player_count: Size) -> List<Int> {
  claim is_permutation(result, range_list(0, player_count))
  claim every i in 1..result.size {
    (above, below) = (total(walls, result[i - 1]), total(walls, result[i]))
    above > below or (above == below and result[i - 1] < result[i])
  }

  List.filled_by(player_count, seat => seat).sorted_by(seat => (-total(walls, seat), seat))
}
