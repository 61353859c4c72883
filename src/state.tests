// These tests break each rule in `State.rules` on purpose. The mutations never do, so nothing else
// would notice if a rule were weakened or removed.
import ../share/pie { sample_wall }
import ../share/turns { Choice }
import ./game { Game, new_game, take_turns }

fn anns_booth() -> Booth {
  Booth {
    host_id: "ann",
    wall: sample_wall(),
    players: [:person("ann"), :person("bo")],
    since: Moment.epoch(),
  }
}

// Returns whether the rules let `user_id` make this edit, starting from a State in which Ann has
// one booth.
fn is_allowed(user_id: Str, role: Int = 0, make_edit: fn(edit State)) -> Bool {
  var before = State {}
  before.booths.insert("1", anns_booth())
  var after = copy before, tx = saved_state.fake_tx(user_id, Moment.epoch(), role)
  make_edit(edit after)
  saved_state.run_rules(before, after, edit tx)
  tx.broken_rule is none  // It's an Error, whose text() is the rule's message, or else its name.
}

fn may_change_booth(user_id: Str, change: fn(edit Booth)) -> Bool {
  var booth = anns_booth()
  change(edit booth)
  is_allowed(user_id, current => current.booths.put("1", booth))
}

test "only staff can set someone else's name" {
  expect is_allowed("ann", current => current.names.put("ann", "Ann"))
  expect not is_allowed("bo", current => current.names.put("ann", "Ann"))
  expect is_allowed("bo", Role.staff.rank(), current => current.names.put("ann", "Ann"))
}

test "a booth's host is whoever opened it" {
  empty = Booth { ..anns_booth(), players: [] }
  expect is_allowed("ann", current => current.booths.put("2", empty))
  expect not is_allowed("bo", current => current.booths.put("2", empty))
  expect not may_change_booth(each("ann", "bo"), booth => booth.host_id = "bo")
}

test "only the host sets up, starts or closes a booth" {
  (user_id, is_host) = each(("ann", true), ("cy", false))
  expect is_host == is_allowed(user_id, current => current.booths.remove("1"))
  expect is_host == may_change_booth(user_id, booth => booth.wall[0].price = 1)
  expect is_host == may_change_booth(user_id, booth => booth.rules.coins_each = 1)
  expect is_host == may_change_booth(user_id, booth => booth.game = new_game(2))
  expect is_host == may_change_booth(user_id, booth => booth.barred.push("di"))
  expect is_host == may_change_booth(user_id, booth => booth.players.truncate(1))
  expect may_change_booth("bo", booth => booth.players.truncate(1))
}

test "nobody is seated by someone else" {
  expect may_change_booth("cy", booth => booth.players.push(:person("cy")))
  expect not may_change_booth("ann", booth => booth.players.push(:person("cy")))
  expect may_change_booth("ann", booth => booth.players.push(:regular(:gus)))
  expect not may_change_booth("bo", booth => booth.players.push(:regular(:gus)))
}

// ## Once a game has started

fn game_after(choices: [Choice]) -> Game {
  var game = new_game(2)
  take_turns(edit game, choices)
  game
}

// Returns the rule that this edit breaks, in a booth where Ann has taken the last window's slice.
fn rule_broken_in_game<E>(
  user_id: Str,
  waited: Duration = 0s,
  change: fn(edit Booth) fails E,
) -> Text? {
  var booth = Booth { ..anns_booth(), game: game_after([:drop(5, 3)]) }, before = State {}
  before.booths.insert("1", booth)
  var after = copy before, tx = saved_state.fake_tx(user_id, Moment.epoch() + waited)
  change(edit booth)
  after.booths.put("1", booth)
  saved_state.run_rules(before, after, edit tx)
  tx.broken_rule.map(rule => "{rule.text()}")
}

test "a game only goes forward, with the same players" {
  rule = "a game only goes forward, with the same players"
  expect rule_broken_in_game("ann", booth => booth.game = none) == rule
  expect rule_broken_in_game("ann", booth => booth.game = game_after([:drop(4, 3)])) == rule
  expect rule_broken_in_game("ann", booth => booth.players.reverse()) == rule
  expect rule_broken_in_game("ann", booth => booth.rules.pace = :brisk) == rule
}

// The rule above would refuse these first, so this asks the rule itself.
test "no coin is refunded, and no slice changes hands" {
  (earlier, later) =
    each((Choice.drop(4, 3), Choice.drop(4, 2)), (Choice.drop(5, 3), Choice.drop(4, 3)))
  was = Booth { ..anns_booth(), game: game_after([earlier]) }
  expect booth_rules.nothing_is_given_back(was, was)
  expect not booth_rules.nothing_is_given_back(was, Booth { ..was, game: game_after([later]) })
}

test "nobody moves for a player who still has time" {
  (after_bo, rule) =
    (game_after([:drop(5, 3), :peek(0)]), "nobody moves for a player who still has time")
  expect rule_broken_in_game("bo", booth => booth.game = after_bo) is none
  expect rule_broken_in_game("", waited: 2m, booth => booth.game = after_bo) is none
  expect rule_broken_in_game("ann", waited: 2m, booth => booth.game = after_bo) == rule
  expect rule_broken_in_game(each("ann", "cy", ""), waited: 119s, booth => booth.game = after_bo)
    == rule
}
