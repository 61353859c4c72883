// Scoring. `takers` says, for each window, who has taken its slice.
import ./pie { Wall }
import ./turns { Seat, max_players }

pub fn points(wall: Wall, takers: [Seat?], seat: Int) -> Int {
  claim result == range_list(0, wall.size)
    .sum(slot => if has_slice(takers, seat, slot) { wall[slot].points } else { 0 })

  var total = 0
  for slot, slice in wall {
    if has_slice(takers, seat, slot) { total += slice.points }
  }

  total
}

pub fn has_slice(takers: [Seat?], seat: Int, slot: Int) -> Bool {
  claim result == (0 <= slot < takers.size and takers[slot] is some(taker) and taker == seat)

  takers.get(slot) is some(some(taker)) and taker == seat
}

// Equal plates share the win, but an empty one never wins.
pub fn is_best(wall: Wall, takers: [Seat?], seat: Int) -> Bool {
  claim result
    == (points(wall, takers, seat) > 0 and every rival in 0..max_players {
      points(wall, takers, rival) <= points(wall, takers, seat)
    })

  own = points(wall, takers, seat)
  for rival in 0..max_players {
    if points(wall, takers, rival) > own { return false }
  }

  own > 0
}
