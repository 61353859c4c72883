// A match is a leg at each of its walls in turn, with a break between them. Like a leg, it knows
// the players only by their seats, and nothing of the time.
import server/store
import ../share/pie { Wall, WallCount }
import ../share/sight { Sight }
import ../share/turns { Choice, Seat, StartingCoins }
import ./leg { Leg, LegRefusal }

pub type MatchRefusal = game_over | already_left | wall_not_over | in_leg(LegRefusal)

pub fn MatchRefusal.message(self) -> Str {
  match self {
    :game_over => "This game is over."
    :already_left => "You've already left this match."
    :wall_not_over => "This wall isn't over yet."
    :in_leg(refusal) => refusal.message
  }
}

pub type Match {
  pub readonly wall_count: WallCount,
  pub readonly earlier: List<Leg>,  // The walls before the current one, which are all over.
  pub readonly current: Leg,        // In a break, this is the wall that has just ended.
  pub readonly left: List<Seat>,    // Those who have given up.
  pub readonly ready: List<Seat>,   // Those who have pressed Ready in this break.
}
  claim @earlier.size < @wall_count
  // allow(slow-guard): there are at most six walls.
  claim every leg in @earlier { leg.is_over() }
  // Nobody is ready for a break that hasn't come.
  claim @current.is_over() or @ready.is_empty()
  // Someone who has given up has nothing to play with.
  // allow(slow-guard): there are at most six seats.
  claim every seat in @left {
    seat < @current.purses.size and (@current.is_over() or @current.purses[seat] == 0)
  }

pub Match is store.Row

pub fn Match.new(wall_count: WallCount, take first: Leg) -> Match {
  Match { wall_count, earlier: [], current: first, left: [], ready: [] }
}

// Which wall it's on, counted from 0.
pub fn Match.wall_index(self) -> Int { @earlier.size }

// The leg at a wall that has begun.
pub fn Match.leg_at(self, index: Int) -> read Leg {
  if 0 <= index < @earlier.size { @earlier[index] } else { @current }
}

fn Match.is_on_last_wall(self) -> Bool { @wall_index() + 1 == @wall_count }

pub fn Match.is_over(self) -> Bool {
  claim result
    == (@current.is_over()
      and (@earlier.size + 1 == @wall_count
        or every seat in 0..@current.purses.size { @left.has(seat) }))

  @current.is_over() and (@is_on_last_wall() or @next_in_from(0) is none)
}

pub fn Match.is_in_break(self) -> Bool { @current.is_over() and not @is_over() }

// The first player who's still in, going round the booth from `start`.
fn Match.next_in_from(self, start: Int) -> Seat? {
  require 0 <= start < @current.purses.size

  for seat in start..@current.purses.size {
    if not @left.has(Seat(seat)) { return seat }
  }

  for seat in 0..start {
    if not @left.has(Seat(seat)) { return seat }
  }

  none
}

// Whether this is the same match as `was`, with nothing changed but for what has been done since.
pub fn Match.continues(self, was: Match) -> Bool {
  index = was.wall_index()
  @wall_count == was.wall_count
    and index <= @wall_index() <= index + 1
    and @earlier[..index] == was.earlier
    and @leg_at(index).continues(was.current)
    and was.left.all(seat => @left.has(seat))
}

pub fn Match.play(edit self, seat: Seat, choice: Choice) fails MatchRefusal {
  if @is_over() { fail MatchRefusal.game_over }
  @current.play(seat, choice) catch refusal { fail MatchRefusal.in_leg(refusal) }
}

pub fn Match.miss_turn(edit self) { @current.miss_turn(@earlier) }

// A player leaves the whole match. They lose their coins, and keep their points.
pub fn Match.give_up(edit self, seat: Seat) fails MatchRefusal {
  spec was = old self

  claim succeeds == was.may_give_up(seat)
  claim if fails { identical(self, was) } else { @is_after_giving_up(was, seat) }

  if @is_over() { fail MatchRefusal.game_over }
  purse = @current.purses.get(seat) else fail MatchRefusal.in_leg(:no_coins)
  if @is_on_last_wall() and purse == 0 { fail MatchRefusal.in_leg(:no_coins) }
  if @left.has(seat) { fail MatchRefusal.already_left }
  if not @current.is_over() {
    @current.give_up(seat) catch refusal { fail MatchRefusal.in_leg(refusal) }
  }

  @left.push(seat)
}

// A player needs something to give up, which is coins or a wall that's still to come.
pub spec fn Match.may_give_up(self, seat: Seat) -> Bool {
  not @is_over()
    and seat < @current.purses.size
    and not @left.has(seat)
    and (@current.purses[seat] > 0 or @earlier.size + 1 < @wall_count)
}

// In a break, the wall that has just ended stays as it is.
pub spec fn Match.is_after_giving_up(self, was: Match, seat: Seat) -> Bool {
  leg = @leg_at(was.wall_index())
  @left == was.left + [seat]
    and if was.current.is_over() {
      identical(leg, was.current)
    } else {
      leg.is_after_giving_up(was.current, seat)
    }
}

// Pressing it twice is the same as once.
pub fn Match.press_ready(edit self, seat: Seat) fails MatchRefusal {
  if @is_over() { fail MatchRefusal.game_over }
  if not @current.is_over() { fail MatchRefusal.wall_not_over }
  if @left.has(seat) { fail MatchRefusal.already_left }
  if not @ready.has(seat) { @ready.push(seat) }
}

// The second seat plays first on the first wall, the third on the next, and so on round the booth.
pub fn Match.begin_next_wall(edit self, wall: Wall, coins_each: StartingCoins) {
  require @is_in_break()

  // Whoever gave up gets nothing, and everyone else the same, whatever they had left.
  claim every seat, purse in @current.purses {
    purse == if @left.has(seat) { 0 } else { Int(coins_each) }
  }

  // Nobody who's still in comes sooner after the seat that's due than the one who plays first.
  claim @current.turn is some(leader) and every seat, _ in @current.purses {
    @left.has(seat) or @places_from_due(leader) <= @places_from_due(seat)
  }

  player_count = @current.purses.size
  due = (@wall_index() + 2) % player_count
  first = @next_in_from(due) else panic("someone is still in during a break")
  next = Leg(wall, player_count, coins_each, first, absent: @left)
  @earlier.push(replace(edit @current, next))
  @ready.clear()
}

spec fn Match.places_from_due(self, seat: Int) -> Int {
  due = (@earlier.size + 1) % @current.purses.size
  if seat >= due { seat - due } else { seat - due + @current.purses.size }
}

pub fn Match.earlier_seen_by(self, seat: Seat) -> List<Sight> {
  claim result.size == @earlier.size
  claim every i, leg in @earlier { result[i] == leg.seen_by(seat) }

  @earlier.map(leg => leg.seen_by(seat))
}

// A player is shown the same of every wall, however long ago it ended.
pub proof fn keeps_every_wall_secret(real: Match, other: Match, seat: Seat) {
  require real.looks_like(other, seat)

  claim real.current.seen_by(seat) == other.current.seen_by(seat)
  claim identical(real.earlier_seen_by(seat), other.earlier_seen_by(seat))

  leg.keeps_choices_secret(real.current, other.current, seat)
  prove every i in 0..real.earlier.size {
    real.earlier[i].seen_by(seat) == other.earlier[i].seen_by(seat)
  } by {
    leg.keeps_choices_secret(real.earlier[i], other.earlier[i], seat)
  }
}

// Whether two matches differ only in the secrets of the viewer's rivals, on any of their walls.
pub spec fn Match.looks_like(self, other: Match, viewer: Seat) -> Bool {
  @wall_count == other.wall_count
    and identical(@left, other.left)
    and identical(@ready, other.ready)
    and @current.looks_like(other.current, viewer)
    and @earlier.size == other.earlier.size
    and every i, leg in @earlier { leg.looks_like(other.earlier[i], viewer) }
}
