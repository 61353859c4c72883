// A booth is where some people sit down to play one game.
import codec
import json { Json }
import sha256
import ../share/house_rules { HouseRules }
import ../share/pie { Wall }
import ../share/turns { Seat, max_players }
import ./game { Game }
import ./regulars { Regular }

// Long enough for people to take in the move before.
const regulars_pause = 2500ms

pub type Player = person(id: Text) | regular(Regular)

pub fn Player.id(self) -> Text {
  match self {
    :person(id) => id
    :regular(regular) => "regular:{regular.name}"
  }
}

pub type Players = List<Player> where it.size <= max_players

pub data Booth {
  host_id: Text,
  wall: Wall,
  rules: HouseRules = HouseRules {},
  players: Players,         // by seat
  barred: List<Text> = [],  // The ids of those whom the host has removed.
  game: Game? = none,       // This is none until the host starts it.
  since: Moment,            // When the booth was opened, the current turn began, or the game ended.
  rematch: Text? = none,    // The code of the booth that its players have gone on to.
}

pub fn Booth.seat_of(self, user_id: Str) -> Seat? {
  claim if result is some(seat) {
    @players.get(seat) == :person(user_id)
  } else {
    not @players.has(:person(user_id))
  }

  try @players.find(:person(user_id))
}

// The ids of the players who aren't regulars.
pub fn Booth.people(self) -> List<Text> {
  @players.filter_map(player => if player is :person(id) { some(copy id) } else { none })
}

data SetUp is Json { wall: Wall, rules: HouseRules }

// This differs for any other wall or house rules, so a page can say by it which ones it's showing.
pub fn Booth.set_up_stamp(self) -> Text {
  codec.hex(sha256.sha256(json.encode(SetUp { wall: @wall, rules: @rules })))
}

pub fn Booth.is_full(self) -> Bool { @players.size == max_players }

pub fn Booth.is_finished(self) -> Bool { @game is some(game) and game.is_over() }

pub fn Booth.unseat(edit self, leaver: Player) { @players.retain(player => player != leaver) }

// When the house steps in, if it's still the same turn.
pub fn Booth.deadline(self) -> Moment? {
  claim (result is none) == (@game is none or @is_finished())
  claim if @game?.turn is some(turn) and @players.get(turn) is some(:person(_)) {
    result == @since + @rules.pace.limit
  }

  seat = try @game?.turn
  @since + if @players.get(seat) is some(:regular(_)) { regulars_pause } else { @rules.pace.limit }
}

pub fn Booth.is_overdue(self, now: Moment) -> Bool { @deadline() is some(due) and due <= now }

// Saves the game, and starts the clock of whoever is to play.
pub fn Booth.advance(edit self, take game: Game, now: Moment) {
  @game = game
  @since = now
}
