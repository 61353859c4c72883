// What each player may know of a leg. `seen_by` is the only function that gives out its moves, and
// main.stet rules out the ways to infer them.
part of leg

pub fn Leg.seen_by(self, seat: Seat) -> Sight {
  claim result.seat == seat and result.wall == @wall and result.turn == @turn
  claim result.purses == @purses and result.takers == @takers

  // Everyone hears of every move, and a player sees their own in full.
  claim result.events.size == @moves.size
  claim every i, move in @moves {
    result.events[i].seat == move.seat
      and (move.seat != seat or result.events[i].action == move.deed.in_full())
  }

  // Everyone hears what kind of move it was, and how many coins fell.
  claim every i, move in @moves { is_heard_as(move.deed, result.events[i].action) }

  // Of another player's move, a window is named exactly when it's a drop and that door has opened.
  claim every i, move in @moves {
    if move.seat != seat {
      window_named(result.events[i].action) == match move.deed {
        :dropped(slot, _) | :opened(slot, _) if @takers[slot] is not none => some(slot)
        else => none
      }
    }
  }

  Sight {
    seat,
    wall: @wall,
    purses: @purses,
    takers: @takers,
    turn: @turn,
    events: @moves.map(move => Event { seat: move.seat, action: move.seen_by(seat, @takers) }),
  }
}

spec fn is_heard_as(deed: Deed, action: Action) -> Bool {
  match deed {
    :dropped(_, coins) => action is :dropped(_, heard) and heard == coins
    :opened(_, coins) => action is :opened(_, heard) and heard == coins
    :peeked(_, _) => action is :peeked(_)
    :missed => action is :missed
    :gave_up(coins) => action is :gave_up(lost) and lost == coins
    :timed_out(coins) => action is :timed_out(lost) and lost == coins
  }
}

spec fn window_named(action: Action) -> Slot? {
  match action {
    :dropped(slot, _) => slot
    :opened(slot, _) => slot
    :peeked(glimpse) => glimpse?.slot
    :missed | :gave_up(_) | :timed_out(_) => none
  }
}

fn Move.seen_by(self, seat: Seat, takers: [Seat?]) -> Action {
  if @seat == seat { return @deed.in_full() }
  match @deed {
    :dropped(slot, coins) if takers[slot] is none => :dropped(none, coins)
    :peeked(_, _) => :peeked(none)
    else => @deed.in_full()
  }
}

fn Deed.in_full(self) -> Action {
  // `seen_by`'s claim calls this too, so a slip here would otherwise be in both.
  claim match self {
    :dropped(slot, _) | :opened(slot, _) => window_named(result) == slot
    :peeked(slot, total) =>
      result is :peeked(some(seen)) and seen.slot == slot and seen.total == total
    :missed | :gave_up(_) | :timed_out(_) => true
  }

  match self {
    :dropped(slot, coins) => :dropped(slot, coins)
    :opened(slot, coins) => :opened(slot, coins)
    :peeked(slot, total) => :peeked(Glimpse { slot, total })
    :missed => :missed
    :gave_up(coins) => :gave_up(coins)
    :timed_out(coins) => :timed_out(coins)
  }
}

// A player is shown exactly the same of any two legs that differ only in the others' secrets.
pub proof fn keeps_choices_secret(real: Leg, other: Leg, seat: Seat) {
  require real.looks_like(other, seat)

  claim real.seen_by(seat) == other.seen_by(seat)
}

// Whether two legs differ only in which closed windows the viewer's rivals dropped into, or where
// those peeked and what they saw. So the same drops opened the same doors, and the viewer's own
// peeks saw the same totals.
pub spec fn Leg.looks_like(self, other: Leg, viewer: Seat) -> Bool {
  identical(@wall, other.wall)
    and identical(@purses, other.purses)
    and identical(@takers, other.takers)
    and @turn == other.turn
    and @moves.size == other.moves.size
    and every i, move in @moves {
      move == other.moves[i] or differ_in_secret(move, other.moves[i], viewer, @takers)
    }
}

spec fn differ_in_secret(a: Move, b: Move, viewer: Seat, takers: [Seat?]) -> Bool {
  if a.seat != b.seat or a.seat == viewer { return false }
  match (a.deed, b.deed) {
    (:peeked(_, _), :peeked(_, _)) => true
    (:dropped(here, coins), :dropped(there, other_coins)) =>
      coins == other_coins and takers.get(here) is some(none) and takers.get(there) is some(none)
    else => false
  }
}

// The proof above is about the moves as they're recorded, and this ties it to what players choose.
// Two legs that look alike still do after a turn in which a rival picks different windows, unless
// a door opens or the viewer peeks.
pub fn turn_keeps_legs_alike(
  take real: Leg,
  take other: Leg,
  viewer: Seat,
  mover: Seat,
  here: Choice,
  there: Choice,
) -> ProofOnly<Bool> fails nothing {
  claim result

  spec looked_alike = real.looks_like(other, viewer)
  sounds_alike = match (here, there) {
    (:drop(_, coins), :drop(_, other_coins)) =>
      coins == other_coins and (mover != viewer or here == there)
    (:peek(_), :peek(_)) => mover != viewer
    else => false
  }

  takers = copy real.takers
  real.play(mover, here) catch _ { return proof_only(true) }
  other.play(mover, there) catch _ { return proof_only(true) }
  opened_nothing = real.takers == takers and other.takers == takers
  proof_only(
    not (looked_alike and sounds_alike and opened_nothing) or real.looks_like(other, viewer)
  )
}
