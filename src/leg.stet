// A leg is the play at one wall of a match. It knows the players only by their seats, and nothing
// of the time.
part leg_terms
part secrecy
part true_stories

import server/store
import ../share/notebook
import ../share/pie { Slot, Wall, window_count }
import ../share/sight { Action, Event, Glimpse, Sight }
import ../share/turns { Choice, Handful, Seat, StartingCoins, max_players, min_players }

type Deed =
  | dropped(slot: Slot, coins: Handful)
  | opened(slot: Slot, coins: Handful)  // A drop that reached the price.
  | peeked(slot: Slot, total: Int)
  | missed
  | gave_up(coins: Int)
  | timed_out(coins: Int)  // The third miss in a row, or a later one, which costs the purse.

fn Deed.is_miss(self) -> Bool { self is :missed | :timed_out(_) }

data Move { seat: Seat, deed: Deed }

fn Move.coins_into(self, window: Int) -> Int {
  match @deed {
    :dropped(slot, coins) | :opened(slot, coins) => if slot == window { coins } else { 0 }
    else => 0
  }
}

spec fn Move.cost_to(self, seat: Int) -> Int {
  if @seat != seat { return 0 }
  match @deed {
    :dropped(_, coins) | :opened(_, coins) => coins
    :peeked(_, _) | :missed => 1
    :gave_up(coins) | :timed_out(coins) => coins
  }
}

pub table LegRefusal | message: Str {
  wall_over          | "This wall is over."
  out_of_turn        | "It isn't your turn."
  already_open       | "That slice has already been taken."
  too_few_coins      | "You don't have that many coins."
  no_coins           | "You have no coins left."
}

// Everyone at the booth knows the public fields. Every secret is in `moves`.
pub type Leg {
  pub readonly wall: Wall,
  pub readonly coins_each: StartingCoins,
  pub readonly purses: List<Int>,        // by seat
  pub readonly takers: List<Seat?>,      // by slot
  pub readonly turn: Seat?,              // This is none once the leg is over.
  pub readonly absent: List<Seat> = [],  // They gave up on an earlier wall, and got no coins.
  moves: List<Move>,
}
  claim min_players <= @purses.size <= max_players and @takers.size == window_count
  // Nobody spends coins that they don't have, and every coin that left a purse paid for a move.
  // allow(slow-guard): there are at most six purses.
  claim every seat, purse in @purses {
    dealt = if @absent.has(seat) { 0 } else { Int(@coins_each) }
    purse >= 0 and purse + @moves.sum(move => move.cost_to(seat)) == dealt
  }
  // A door is open exactly when the coins behind it have reached its price.
  // allow(slow-guard): there are six doors.
  claim every slot, taker in @takers {
    (taker is not none) == (total_in(@moves, slot) >= @wall[slot].price)
  }
  // Everyone is shown a move that's marked as opening a door, so it has to have done that.
  claim every move in @moves {
    if move.deed is :opened(slot, _) { @takers[slot] == move.seat }
  }
  // A leg is over exactly when the pie or the coins have run out.
  claim (@turn is none)
    == (@takers.all(taker => taker is not none) or @purses.all(purse => purse == 0))
  // It never waits for someone who can't afford a move.
  claim if @turn is some(seat) { seat < @purses.size and @purses[seat] > 0 }

pub Leg is store.Row

fn total_in(moves: [Move], slot: Int) -> Int { moves.sum(move => move.coins_into(slot)) }

pub fn Leg.new(
  wall: Wall,
  player_count: Int,
  coins_each: StartingCoins,
  first: Seat,
  absent: [Seat] = [],
) -> Leg {
  require min_players <= player_count <= max_players and first < player_count
  require not absent.has(first)

  claim result.wall == wall and result.turn == first and result.moves.is_empty()
  claim result.purses.size == player_count
  claim every seat, purse in result.purses {
    purse == if absent.has(seat) { 0 } else { Int(coins_each) }
  }

  Leg {
    wall,
    coins_each,
    purses: List.filled_by(player_count, seat => if absent.has(seat) {
      0
    } else {
      Int(coins_each)
    }),
    takers: List.filled(window_count, none),
    turn: first,
    absent,
    moves: [],
  }
}

pub fn Leg.is_over(self) -> Bool { @turn is none }
pub fn Leg.move_count(self) -> Int { @moves.size }

// Whether this is the same leg as `was`, with nothing changed but for any moves since.
pub fn Leg.continues(self, was: Leg) -> Bool {
  @wall == was.wall
    and @coins_each == was.coins_each
    and @absent == was.absent
    and was.moves.size <= @moves.size
    and @moves[..was.moves.size] == was.moves
    and (was.moves.size < @moves.size or @turn == was.turn)
}

pub fn Leg.last_mover(self) -> Seat? { @moves.last()?.seat }

pub fn Leg.play(edit self, seat: Seat, choice: Choice) fails LegRefusal {
  spec was = old self
  spec chosen = match choice {
    :drop(slot, _) | :peek(slot) => slot
  }

  spec fell = if choice is :drop(_, coins) { coins } else { 0 }
  spec paid = if choice is :peek(_) { 1 } else { fell }

  claim succeeds == was.allows(seat, choice)
  claim if fails { identical(self, was) }

  // The player pays in full, even past the price, and no other purse changes.
  claim if succeeds { @has_charged(was, seat, paid) }

  // The coins fall where they were dropped, and nowhere else.
  claim if succeeds {
    every slot in 0..window_count {
      total_in(@moves, slot) == total_in(was.moves, slot) + (if slot == chosen { fell } else { 0 })
    }
  }

  // The drop that first meets or passes a price takes that slice, and no other slice moves.
  claim if succeeds {
    every slot, taker in was.takers {
      is_reached = slot == chosen and total_in(was.moves, slot) + fell >= was.wall[slot].price
      @takers[slot] == if is_reached { some(seat) } else { taker }
    }
  }

  // A peek finds the window's true total.
  claim if succeeds and choice is :peek(_) {
    @moves.last()?.deed is some(:peeked(slot, total))
      and slot == chosen
      and total == total_in(was.moves, chosen)
  }

  claim if succeeds { @is_after(was, seat, choice) }
  claim @has_given_nothing_back(was)

  (slot, cost) = match choice {
    :drop(slot, coins) => (slot, Int(coins))
    :peek(slot) => (slot, 1)
  }

  if @is_over() { fail LegRefusal.wall_over }
  if @turn != seat { fail LegRefusal.out_of_turn }
  if @takers[slot] is not none { fail LegRefusal.already_open }
  if cost > @purses[seat] { fail LegRefusal.too_few_coins }

  deed = @outcome_of(choice)
  @purses[seat] -= cost
  if deed is :opened(_, _) { @takers[slot] = seat }
  @moves.push(Move { seat, deed })
  @turn = next_turn(@purses, @takers, seat)
}

fn Leg.outcome_of(self, choice: Choice) -> Deed {
  match choice {
    :peek(slot) => :peeked(slot, total_in(@moves, slot))
    :drop(slot, coins) if total_in(@moves, slot) + coins >= @wall[slot].price =>
      :opened(slot, coins)
    :drop(slot, coins) => :dropped(slot, coins)
  }
}

// Running out of time costs a coin, or waiting would be a free way to pass. From the third time in
// a row it costs the whole purse, so that the others can get on. The run may have begun on the
// `earlier` walls of a match.
pub fn Leg.miss_turn(edit self, earlier: [Leg] = []) {
  spec was = old self

  claim identical(@takers, old @takers)
  claim if was.is_over() { identical(self, was) }
  claim @has_given_nothing_back(was)

  // Only the player whose turn it was pays, and none of it goes into a window.
  claim if was.turn is some(late) {
    is_third = has_missed_last_two(earlier.flat_map(leg => leg.moves) + was.moves, late)
    fine = if is_third { was.purses[late] } else { 1 }
    deed: Deed = if is_third { :timed_out(was.purses[late]) } else { :missed }
    @has_charged(was, late, fine)
      and @moves == was.moves + [Move { seat: late, deed }]
      and @has_passed_turn_from(late)
  }

  seat = @turn else return
  own = (earlier.flat_map(leg => leg.moves) + @moves).filter(move => move.seat == seat)
  if own.size >= 2 and own[own.size - 2..].all(move => move.deed.is_miss()) {
    return @forfeit(seat, :timed_out(@purses[seat]))
  }

  @purses[seat] -= 1
  @moves.push(Move { seat, deed: :missed })
  @turn = next_turn(@purses, @takers, seat)
}

// A player needn't wait for their turn. They lose any coins that they have, and keep their plate.
pub fn Leg.give_up(edit self, seat: Seat) fails LegRefusal {
  spec was = old self

  claim identical(@takers, old @takers)
  claim succeeds == (not was.is_over() and seat < was.purses.size)
  claim if fails { identical(self, was) } else { @is_after_giving_up(was, seat) }

  if @is_over() { fail LegRefusal.wall_over }
  if seat >= @purses.size { fail LegRefusal.no_coins }
  @forfeit(seat, :gave_up(@purses[seat]))
}

fn Leg.forfeit(edit self, seat: Seat, deed: Deed) {
  proved require deed is :gave_up(coins) | :timed_out(coins) and @purses.get(seat) == coins

  @moves.push(Move { seat, deed })
  @purses[seat] = 0
  if @turn == seat { @turn = next_turn(@purses, @takers, seat) }
}

// Play goes round the booth, past anyone whose purse is empty.
fn next_turn(purses: [Int], takers: [Seat?], last: Seat) -> Seat? {
  require purses.size <= max_players

  if takers.all(taker => taker is not none) { return none }
  for seat in last + 1..purses.size {
    if purses[seat] > 0 { return seat }
  }

  for seat, purse in purses {
    if purse > 0 { return seat }
  }

  none
}
