// A booth as the page shows it to one person.
import server/backend { User }
import ../share/house_rules { HouseRules }
import ../share/match_sight { Diner, MatchSight }
import ../share/pie { Wall }
import ./account
import ./booth { Booth, Player }
import ./rematch
import ./spelling
import ./state { State }

// A booth that's waiting for its game to start.
pub data Lobby {
  walls: List<Wall>,
  rules: HouseRules,
  set_up_stamp: Text,
  diners: List<Diner>,  // by seat
  may_host: Bool,
  seat_refusal: Text?,
}

pub type Stage = waiting(Lobby) | started(MatchSight)

export query show(user: User, db: State, code: Text) -> Stage {
  spec saved = db.saved_booth(code)

  // A started game is shown to all of its players and nobody else, each from their own seat.
  claim if saved is some(row) and row.contest is some(contest) {
    succeeds == row.players.has(:person(user.id))
      and if succeeds {
        result is :started(shown)
          and row.players.get(shown.sight.seat) == :person(user.id)
          and shown.sight == contest.current.seen_by(shown.sight.seat)
          and shown.earlier == contest.earlier_seen_by(shown.sight.seat)
          and shown.is_over == contest.is_over()
          and shown.deadline == row.deadline()
          and is_in_seat_order(shown.diners, row.players)
      }
  }

  booth = db.booth_to_see(user, code)
  diners = diners_at(db, user, booth)
  if booth.contest is some(contest) and state.own_sight(user, booth) is some(sight) {
    next_host = rematch.host_id(db, user, booth)
    rematch_host = diners.first_where(diner => next_host == diner.id)?.name
    return :started(MatchSight {
      diners,
      wall_count: contest.wall_count,
      earlier: state.earlier_sights(user, booth),
      sight,
      left: contest.left,
      awaited: booth.awaited(),
      is_over: contest.is_over(),
      deadline: booth.deadline(),
      rematch_host,
    })
  }

  :waiting(Lobby {
    walls: booth.walls,
    rules: booth.rules,
    set_up_stamp: booth.set_up_stamp(),
    diners,
    may_host: booth.host_id == user.id,
    seat_refusal: state.seat_refusal(user, booth),
  })
}

// The page finds who made a move by their seat.
spec fn is_in_seat_order(diners: [Diner], players: [Player]) -> Bool {
  diners.size == players.size and every seat, player in players { diners[seat].id == player.id() }
}

pub fn diners_at(db: State, user: User, booth: Booth) -> List<Diner> {
  names = numbered(booth.players.map(player => name_of(db, player)))
  var diners = List<Diner>()
  for seat, name in names {
    id = booth.players[seat].id()
    diners.push(Diner {
      id,
      name,
      is_you: id == user.id,
      is_host: id == booth.host_id,
      is_regular: booth.players[seat] is :regular(_),
    })
  }

  diners
}

// Namesakes are numbered, so that it's always plain who made a move. The page calls its reader
// "You", so that name is always taken.
fn numbered(names: [Text]) -> List<Text> {
  claim result.size == names.size
  claim every i, name in result {
    spelling.key(name) != spelling.key("You")
      and every j in 0..i { spelling.key(result[j]) != spelling.key(name) }
  }

  var shown = List<Text>(), taken = Set.of([spelling.key("You")])
  for name in names {
    invariant taken.has(spelling.key("You"))
      and every label in shown { taken.has(spelling.key(label)) }

    var label = copy name, number = 1
    while taken.has(spelling.key(label)) {
      number += 1
      label = "{name} ({number})"
    }

    taken.add(spelling.key(label))
    shown.push(label)
  }

  shown
}

fn name_of(db: State, player: Player) -> Text {
  match player {
    :person(id) => account.name_of(db, id)
    :regular(regular) => regular.title
  }
}
