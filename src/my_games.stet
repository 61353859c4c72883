// A person's own games, for their first screen.
import fields
import server/backend { User }
import ../share/pie { Flavor }
import ../share/plates
import ../share/sight { Sight }
import ./booth { Booth }
import ./booths
import ./state { State }

// These are in the order that they're listed.
pub type Progress = your_turn | under_way | waiting

pub data OpenGame { key code: Text, rivals: Text, progress: Progress, flavor: Flavor }

pub data PastGame {
  code: Text,
  rivals: Text,
  is_won: Bool,
  slices: Int,
  points: Int,
  ended: Moment,
}

pub PastGame is fields.Fields

export query open(user: User, db: State) -> List<OpenGame> {
  games = db.open_booths(user).map(((code, booth)) => open_game(db, user, code, booth))
  games.sorted_by(game => Int(game.progress))
}

pub fn open_game(db: State, user: User, code: Str, booth: Booth) -> OpenGame {
  OpenGame {
    code,
    rivals: rivals(db, user, booth),
    progress: progress(state.own_sight(user, booth)),
    flavor: booth.walls[0][0].flavor,
  }
}

fn progress(own_sight: Sight?) -> Progress {
  sight = own_sight else return :waiting
  if sight.turn == sight.seat { :your_turn } else { :under_way }
}

// The latest come first.
export query past(user: User, db: State) -> List<PastGame> {
  db.finished_booths(user).map(((code, booth)) => past_game(db, user, code, booth))
}

pub fn past_game(db: State, user: User, code: Str, booth: Booth) -> PastGame {
  sight = state.own_sight(user, booth) else panic("they played in this game")
  PastGame {
    code,
    rivals: rivals(db, user, booth),
    is_won: plates.is_best(sight.wall, sight.takers, sight.seat),
    slices: sight.takers.count(taker => taker == sight.seat),
    points: plates.points(sight.wall, sight.takers, sight.seat),
    ended: booth.since,
  }
}

fn rivals(db: State, user: User, booth: Booth) -> Text {
  others = booths.diners_at(db, user, booth).filter(diner => not diner.is_you)
  others.map(diner => diner.name).join(", ")
}
