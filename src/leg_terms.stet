// The terms that the claims about a leg are written in. None of this is ever run.
part of leg

pub spec fn Leg.allows(self, seat: Seat, choice: Choice) -> Bool {
  @turn == seat and match choice {
    :drop(slot, coins) => @takers[slot] is none and @purses[seat] >= coins
    :peek(slot) => @takers[slot] is none and @purses[seat] >= 1
  }
}

// Whether this is `was` with one more move, which has that player, that window and those coins, and
// the turn has gone to whoever is next.
pub spec fn Leg.is_after(self, was: Leg, seat: Seat, choice: Choice) -> Bool {
  move = @moves.last() else return false
  is_as_chosen = match move.deed {
    :dropped(slot, coins) | :opened(slot, coins) => choice == :drop(slot, coins)
    :peeked(slot, _) => choice == :peek(slot)
    else => false
  }

  @moves == was.moves + [move]
    and move.seat == seat
    and is_as_chosen
    and @has_passed_turn_from(seat)
}

// Giving up costs that player their purse, and none of it goes into a window. Nobody else loses a
// coin or a turn by it.
pub spec fn Leg.is_after_giving_up(self, was: Leg, seat: Seat) -> Bool {
  purse = was.purses.get(seat) else return false
  @has_charged(was, seat, purse)
    and @moves == was.moves + [Move { seat, deed: :gave_up(purse) }]
    and if was.turn == seat { @has_passed_turn_from(seat) } else { @turn == was.turn }
}

// Whether `seat` has `coins` fewer than they had, and every other purse is as it was.
spec fn Leg.has_charged(self, was: Leg, seat: Int, coins: Int) -> Bool {
  @purses.size == was.purses.size and every other, purse in was.purses {
    @purses[other] == if other == seat { purse - coins } else { purse }
  }
}

pub spec fn Leg.has_given_nothing_back(self, was: Leg) -> Bool {
  @purses.size == was.purses.size
    and (every seat, purse in was.purses { @purses[seat] <= purse })
    and every slot, taker in was.takers { taker is none or @takers[slot] == taker }
}

// Whether nobody who has coins was skipped, going round from `last`. Leg's own claims add that
// whoever has the turn has coins, and that someone has it unless the leg is over.
spec fn Leg.has_passed_turn_from(self, last: Int) -> Bool {
  next = @turn else return true
  every seat, purse in @purses {
    purse == 0 or places_after(last, next, @purses.size) <= places_after(last, seat, @purses.size)
  }
}

// The next seat is one place after `last`, and `last` itself is a whole round after.
spec fn places_after(last: Int, seat: Int, player_count: Int) -> Int {
  if seat > last { seat - last } else { seat - last + player_count }
}

spec fn has_missed_last_two(moves: [Move], seat: Seat) -> Bool {
  own = moves.filter(move => move.seat == seat)
  own.size >= 2
    and own[own.size - 1].deed is :missed | :timed_out(_)
    and own[own.size - 2].deed is :missed | :timed_out(_)
}
