// A person's own games, for their first screen.
import fields
import server/backend { User }
import ../share/pie { Flavor }
import ../share/plates
import ./booth { Booth }
import ./booths
import ./state { State }

// These are in the order that they're listed.
pub type Progress = your_turn | awaited | under_way | waiting

pub data OpenGame {
  key code: Text,
  rivals: Text,
  progress: Progress,
  wall_index: Int,
  wall_count: Int,
  flavor: Flavor,
}

pub data PastGame {
  code: Text,
  rivals: Text,
  is_won: Bool,
  slices: Int,
  points: Int,
  ended: Moment,
}

pub PastGame is fields.Fields

export query open(user: User, db: State) -> List<OpenGame> {
  games = db.open_booths(user).map(((code, booth)) => open_game(db, user, code, booth))
  games.sorted_by(game => Int(game.progress))
}

pub fn open_game(db: State, user: User, code: Str, booth: Booth) -> OpenGame {
  OpenGame {
    code,
    rivals: rivals(db, user, booth),
    progress: progress(user, booth),
    wall_index: booth.contest?.wall_index() else 0,
    wall_count: booth.walls.size,
    flavor: booth.walls[0][0].flavor,
  }
}

fn progress(user: User, booth: Booth) -> Progress {
  sight = state.own_sight(user, booth) else return :waiting
  if sight.turn == sight.seat { return :your_turn }
  if booth.awaited().has(sight.seat) { :awaited } else { :under_way }
}

// The latest come first.
export query past(user: User, db: State) -> List<PastGame> {
  db.finished_booths(user).map(((code, booth)) => past_game(db, user, code, booth))
}

pub fn past_game(db: State, user: User, code: Str, booth: Booth) -> PastGame {
  // Their total is the points of the slices that they took, on every wall.
  claim if booth.contest is some(contest) and booth.seat_of(user.id) is some(seat) {
    result.points
      == contest.earlier.sum(leg => plates.points(leg.wall, leg.takers, seat))
        + plates.points(contest.current.wall, contest.current.takers, seat)
  }

  sight = state.own_sight(user, booth) else panic("they played in this game")
  walls = state.earlier_sights(user, booth) + [copy sight]
  PastGame {
    code,
    rivals: rivals(db, user, booth),
    is_won: plates.is_best(walls, sight.seat),
    slices: walls.sum(wall => wall.takers.count(taker => taker == sight.seat)),
    points: plates.total(walls, sight.seat),
    ended: booth.since,
  }
}

fn rivals(db: State, user: User, booth: Booth) -> Text {
  others = booths.diners_at(db, user, booth).filter(diner => not diner.is_you)
  others.map(diner => diner.name).join(", ")
}
