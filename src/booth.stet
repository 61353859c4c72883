// A booth is where some people sit down to play one match.
import codec
import json { Json }
import sha256
import server/store
import ../share/house_rules { HouseRules }
import ../share/pie { Wall, max_walls }
import ../share/turns { Seat, max_players }
import ./leg { Leg }
import ./matches { Match }
import ./regulars { Regular }

// Long enough for people to take in the move before.
const regulars_pause = 2500ms

pub type Player = person(id: Text) | regular(Regular)

pub fn Player.id(self) -> Text {
  match self {
    :person(id) => id
    :regular(regular) => "regular:{regular.name}"
  }
}

pub type Players = List<Player> where it.size <= max_players
pub type Walls = List<Wall> where 1 <= it.size <= max_walls

pub data Booth {
  host_id: Text,
  walls: Walls,
  rules: HouseRules = HouseRules {},
  players: Players,  // by seat
  barred: List<Text> = [],  // The ids of those whom the host has removed.
  contest: Match? = none,  // This is none until the host starts it.
  since: Moment,  // When the booth was opened, the turn or break began, or the match ended.
  rematch: Text? = none,  // The code of the booth that its players have gone on to.
}

pub Booth is store.Row {
  version = 2

  fn upgrade(take old: BoothV1) -> Booth {
    Booth {
      host_id: old.host_id,
      walls: [old.wall],
      rules: old.rules,
      players: old.players,
      barred: old.barred,
      contest: old.game.map(game => Match(1, game)),
      since: old.since,
      rematch: old.rematch,
    }
  }
}

// A booth as it was saved before there were matches.
data BoothV1 {
  host_id: Text,
  wall: Wall,
  rules: HouseRules = HouseRules {},
  players: Players,
  barred: List<Text> = [],
  game: Leg? = none,
  since: Moment,
  rematch: Text? = none,
}

pub BoothV1 is store.Row

pub fn Booth.seat_of(self, user_id: Str) -> Seat? {
  claim if result is some(seat) {
    @players.get(seat) == :person(user_id)
  } else {
    not @players.has(:person(user_id))
  }

  try @players.find(:person(user_id))
}

// The ids of the players who aren't regulars.
pub fn Booth.people(self) -> List<Text> {
  @players.filter_map(player => if player is :person(id) { some(copy id) } else { none })
}

data SetUp is Json { walls: Walls, rules: HouseRules }

// This differs for any other walls or house rules, so a page can say by it which ones it's showing.
pub fn Booth.set_up_stamp(self) -> Text {
  codec.hex(sha256.sha256(json.encode(SetUp { walls: @walls, rules: @rules })))
}

pub fn Booth.is_full(self) -> Bool { @players.size == max_players }

pub fn Booth.is_finished(self) -> Bool { @contest is some(contest) and contest.is_over() }

pub fn Booth.unseat(edit self, leaver: Player) { @players.retain(player => player != leaver) }

// The people who have yet to press Ready, if this is a break. Regulars are always ready.
pub fn Booth.awaited(self) -> List<Seat> {
  claim every seat: Seat {
    result.has(seat)
      == (@contest is some(contest)
        and contest.is_in_break()
        and @players.get(seat) is some(:person(_))
        and not contest.left.has(seat)
        and not contest.ready.has(seat))
  }

  contest = @contest else return []
  if not contest.is_in_break() { return [] }
  List.filled_by(@players.size, seat => Seat(seat)).filter(seat => {
    @players[seat] is :person(_) and not contest.left.has(seat) and not contest.ready.has(seat)
  })
}

// When the house steps in, if it's still the same turn or break.
pub fn Booth.deadline(self) -> Moment? {
  claim (result is none) == (@contest is none or @is_finished())
  claim if @contest?.is_in_break() == true { result == @since + @rules.pace.limit }
  claim if @contest?.current.turn is some(turn) and @players.get(turn) is some(:person(_)) {
    result == @since + @rules.pace.limit
  }

  contest = try @contest
  if contest.is_over() { return none }
  is_regulars = contest.current.turn is some(seat) and @players.get(seat) is some(:regular(_))
  @since + if is_regulars { regulars_pause } else { @rules.pace.limit }
}

pub fn Booth.is_overdue(self, now: Moment) -> Bool { @deadline() is some(due) and due <= now }

// Gives the turn or the break its whole time limit, or notes when the match ended.
pub fn Booth.restart_clock(edit self, now: Moment) { @since = now }

// Saves the match, and leaves the clock running. But a break that awaits nobody ends at once.
pub fn Booth.record(edit self, take contest: Match, now: Moment) {
  // The wall that it's on is saved as it is, even if the next one begins.
  claim @contest is some(saved)
    and identical(saved.leg_at(old contest.wall_index()), old contest.current)

  // The next one begins only once every person has pressed Ready or given up.
  claim @contest is some(later)
    and identical(later.left, old contest.left)
    and (later.wall_index() == old contest.wall_index() or every seat, player in @players {
      player is :regular(_) or (old contest).left.has(seat) or (old contest).ready.has(seat)
    })

  is_in_break = contest.is_in_break()
  @contest = contest
  if is_in_break and @awaited().is_empty() { @end_break(now) }
}

pub fn Booth.end_break(edit self, now: Moment) {
  var contest = @contest.take() else panic("only a match has a break")
  wall = @walls[contest.wall_index() + 1]

  // allow(slow-guard): there are at most six seats.
  contest.begin_next_wall(wall, @rules.starting_coins(wall, @players.size))
  @contest = contest
  @restart_clock(now)
}
