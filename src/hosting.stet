// What a host does before the game.
import calls { Edit }
import server/backend { Now, Tx, User }
import ../share/house_rules { HouseRules }
import ../share/pie { Slice, Slot }
import ../share/turns { min_players }
import ./booth { Booth, Player }
import ./chance
import ./leg { Leg }
import ./matches { Match }
import ./menu
import ./regulars { Regular }
import ./state { State }

// Opens a booth, and returns its code.
export mutation open(user: User, edit db: State, edit tx: Tx) -> Text {
  open_with(user, edit db, edit tx, HouseRules {}, [])
}

pub fn open_with(
  user: User,
  edit db: State,
  edit tx: Tx,
  rules: HouseRules,
  regulars: [Player],
) -> Text {
  db.check_room_for_booth(user)
  var rng = chance.new_rng(edit tx), players: List<Player> = [:person(user.id)]
  players.extend(regulars)
  walls = List.filled_by(rules.wall_count, _ => menu.surprise(edit rng))
  db.add_booth(edit tx, Booth { host_id: user.id, walls, rules, players, since: tx.now })
}

export mutation close(user: User, edit db: State, code: Text) {
  _ = db.booth_to_host(user, code)
  db.remove_booth(code)
}

export mutation fill_window(
  user: User,
  edit db: State,
  code: Text,
  wall_index: Int,
  slot: Slot,
  change: Edit<Slice>,
) -> Slice {
  var booth = db.booth_to_host(user, code)
  check_has_wall(booth, wall_index)
  slice = change.over(booth.walls[wall_index][slot])
  booth.walls[wall_index][slot] = slice
  db.put_booth(code, booth)
  slice
}

// Fills a wall's six windows with the house's next suggestion.
export mutation restock(user: User, edit db: State, edit tx: Tx, code: Text, wall_index: Int) {
  var booth = db.booth_to_host(user, code), rng = chance.new_rng(edit tx)
  check_has_wall(booth, wall_index)
  booth.walls[wall_index] = menu.surprise(edit rng)
  db.put_booth(code, booth)
}

// The host may have lowered the number of walls in another tab.
fn check_has_wall(booth: Booth, index: Int) {
  if not (0 <= index < booth.walls.size) {
    fail calls.invalid("That wall is no longer in the match.")
  }
}

export mutation set_rules(
  user: User,
  edit db: State,
  edit tx: Tx,
  code: Text,
  change: Edit<HouseRules>,
) -> HouseRules {
  // There are as many walls as the rule says, and only the last ones come or go.
  claim if succeeds and (old db).saved_booth(code) is some(was) {
    db.saved_booth(code) is some(saved)
      and saved.walls.size == saved.rules.wall_count
      and every i in 0..min(was.walls.size, saved.walls.size) { saved.walls[i] == was.walls[i] }
  }

  var booth = db.booth_to_host(user, code), rng = chance.new_rng(edit tx)
  rules = change.over(booth.rules)
  kept = min(booth.walls.size, rules.wall_count)
  booth.walls =
    booth.walls[..kept] + List.filled_by(rules.wall_count - kept, _ => menu.surprise(edit rng))
  booth.rules = rules
  db.put_booth(code, booth)
  rules
}

export mutation add_regular(user: User, edit db: State, code: Text) {
  var booth = db.booth_to_host(user, code)
  if booth.is_full() { fail calls.invalid("This booth is full.") }
  regular = Regular.all.first_where(it => not booth.players.has(:regular(it)))
    else panic("there's a regular for every seat but the host's")

  booth.players.push(:regular(regular))
  db.put_booth(code, booth)
}

export mutation remove_player(user: User, edit db: State, code: Text, player_id: Text) {
  var booth = db.booth_to_host(user, code)
  if player_id == user.id {
    fail calls.invalid("You're the host, so close the booth instead.")
  }

  removed = booth.players.first_where(player => player.id() == player_id)
    else fail calls.invalid("They've already left.")

  if removed is :person(_) { booth.barred.push(player_id) }
  booth.unseat(removed)
  db.put_booth(code, booth)
}

// The host has the first seat, and goes last on the first wall.
const first_to_play = 1

// The ids and the stamp are those of the lobby on the host's screen, since a start can't be undone.
export mutation start_game(
  user: User,
  edit db: State,
  now: Now,
  code: Text,
  players_seen: List<Text>,
  stamp_seen: Text,
) {
  claim if succeeds {
    db.saved_booth(code) is some(started)
      and started.players.map(player => player.id()) == players_seen
      and started.set_up_stamp() == stamp_seen
      and started.contest?.current.wall == started.walls[0]
  }

  var booth = db.booth_to_host(user, code)
  if booth.players.map(player => player.id()) != players_seen {
    fail calls.invalid("Someone has just come or gone. Check the players, and start again.")
  }

  if booth.set_up_stamp() != stamp_seen {
    fail calls.invalid(
      "The slices or the house rules have just changed. Check them, and start again."
    )
  }

  count = booth.players.size
  if count < min_players { fail calls.invalid("It takes at least two players.") }
  coins = booth.rules.starting_coins(booth.walls[0], count)
  booth.restart_clock(now)
  booth.record(Match(booth.walls.size, Leg(booth.walls[0], count, coins, first_to_play)), now)
  db.put_booth(code, booth)
}
