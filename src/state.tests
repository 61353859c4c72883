// These tests break each rule in `State.rules` on purpose. The mutations never do, so nothing else
// would notice if a rule were weakened or removed.
import ../share/pie { plain_wall, sample_wall }
import ../share/turns { Choice }
import ./leg { Leg }
import ./matches { Match }
import ./helpers/offline { booth_in_break, new_leg, plain_match, take_slices, take_turns }

// Returns the first rule that `user_id` breaks by this edit, or none if it would be saved.
fn rule_broken<E>(
  before: State,
  user_id: Str,
  waited: Duration = 0s,
  role: Role = :member,
  change: fn(edit State) fails E,
) -> Text? {
  var after = copy before, tx = saved_state.fake_tx(user_id, Moment.epoch() + waited, role.rank())
  change(edit after)
  saved_state.run_rules(before, after, edit tx)
  tx.broken_rule.map(rule => "{rule.text()}")
}

// The same, for an edit to the only booth.
fn rule_broken_in<E>(
  was: Booth,
  user_id: Str,
  waited: Duration = 0s,
  change: fn(edit Booth) fails E,
) -> Text? {
  var booth = copy was
  change(edit booth)
  rule_broken(holding(was), user_id, waited, state => state.booths.put("1", booth))
}

fn holding(booth: Booth) -> State {
  var state = State {}
  state.booths.insert("1", booth)
  state
}

fn anns_booth() -> Booth {
  Booth {
    host_id: "ann",
    walls: [sample_wall()],
    players: [:person("ann"), :person("bo")],
    since: Moment.epoch(),
  }
}

// The match that Ann's booth shows before it starts.
fn posted_match() -> Match { Match(1, Leg(sample_wall(), 2, 21, 1)) }

fn match_after(choices: [Choice]) -> Match {
  var leg = new_leg(2)
  take_turns(edit leg, choices)
  Match(1, leg)
}

// Ann has taken the last window's slice, and it's Bo's turn.
fn anns_game() -> Booth {
  Booth { ..anns_booth(), contest: match_after([:drop(5, 3)]) }
}

fn anns_break() -> Booth { booth_in_break([:person("ann"), :person("bo")]) }

fn save_move(edit booth: Booth, contest: Match, now: Moment) {
  booth.restart_clock(now)
  booth.record(contest, now)
}

fn change_match<E>(edit booth: Booth, change: fn(edit Match) fails E) {
  if edit booth.contest is some(contest) { change(edit contest) }
}

// ## Accounts

test "only staff can set someone else's name" {
  expect rule_broken(State {}, "ann", state => state.names.put("ann", "Ann")) is none
  expect rule_broken(State {}, "bo", state => state.names.put("ann", "Ann"))
    == "only staff can set someone else's name"
  expect rule_broken(State {}, "bo", role: :staff, state => state.names.put("ann", "Ann")) is none
}

// ## Hosting

fn rule_broken_by_opening(code: Str, booth: Booth, user_id: Str) -> Text? {
  rule_broken(holding(anns_booth()), user_id, state => state.booths.put(code, booth))
}

test "a new booth's code has ten characters, though an older one's may not" {
  alone = Booth { ..anns_booth(), players: [:person("ann")] }
  expect rule_broken_by_opening("QB7NSN", alone, "ann") == "a new booth's code has ten characters"
  expect rule_broken_in(anns_booth(), "ann", booth => booth = alone) is none
}

test "a booth's host is whoever opened it" {
  (alone, rule) =
    (Booth { ..anns_booth(), players: [:person("ann")] }, "a booth's host is whoever opened it")
  expect rule_broken_by_opening("BCDFGHJKMN", alone, "ann") is none
  expect rule_broken_by_opening("BCDFGHJKMN", alone, "bo") == rule
  expect rule_broken_in(anns_booth(), each("ann", "bo"), booth => booth.host_id = "bo") == rule
}

test "only the host sets up, starts or closes a booth" {
  (user_id, rule): (Str, Text?) =
    each(("ann", none), ("cy", "only the host sets up, starts or closes a booth"))
  lobby = anns_booth()
  expect rule_broken(holding(lobby), user_id, state => state.booths.remove("1")) == rule
  expect rule_broken_in(lobby, user_id, booth => booth.walls[0][0].price = 1) == rule
  expect rule_broken_in(lobby, user_id, booth => booth.rules.coins_each = 1) == rule
  expect rule_broken_in(lobby, user_id, booth => booth.contest = posted_match()) == rule
  expect rule_broken_in(lobby, user_id, booth => booth.barred.push("di")) == rule
  expect rule_broken_in(lobby, user_id, booth => booth.players.truncate(1)) == rule
  expect rule_broken_in(lobby, "bo", booth => booth.players.truncate(1)) is none
}

// ## A match's course

test "a game starts as its lobby showed" {
  (lobby, rule) = (anns_booth(), "a game starts as its lobby showed")
  var already_begun = Leg(sample_wall(), 2, 21, 0)
  take_turns(edit already_begun, [:drop(5, 3)])
  wrong_legs = [
    Leg(sample_wall().reversed(), 2, 21, 1),
    Leg(sample_wall(), 3, 21, 1),
    Leg(sample_wall(), 2, 20, 1),
    Leg(sample_wall(), 2, 21, 0),
    already_begun,
  ]

  expect rule_broken_in(lobby, "ann", booth => booth.contest = posted_match()) is none
  for leg in wrong_legs {
    expect rule_broken_in(lobby, "ann", booth => booth.contest = Match(1, leg)) == rule
  }

  var reseated = Booth { ..lobby, contest: posted_match() }, hurried = copy reseated
  reseated.players[1] = :regular(:gus)
  hurried.rules.pace = :brisk
  for changed in [reseated, hurried] {
    expect rule_broken_in(lobby, "ann", booth => booth = changed) == rule
  }
}

test "a game only goes forward, with the same players" {
  rule = "a game only goes forward, with the same players"
  expect rule_broken_in(anns_game(), "ann", booth => booth.contest = none) == rule
  expect rule_broken_in(anns_game(), "ann", booth => booth.contest = match_after([:drop(4, 3)]))
    == rule
  expect rule_broken_in(anns_game(), "ann", booth => booth.players.reverse()) == rule
  expect rule_broken_in(anns_game(), "ann", booth => booth.rules.pace = :brisk) == rule

  started = Booth { ..anns_booth(), contest: posted_match() }
  swapped = each(
    Leg(sample_wall(), 2, 21, 0),
    Leg(sample_wall(), 2, 20, 1),
    Leg(sample_wall().reversed(), 2, 21, 1),
  )

  expect rule_broken_in(started, "ann", booth => booth.contest = Match(1, swapped)) == rule
}

const anyone = Caller { id: "ann", now: Moment.epoch() }

// The rule that a game only goes forward would refuse these first, so this asks the rule itself.
test "a finished wall never changes" {
  var was = anns_break(), replayed = anns_break(), other = plain_match(2, players: 2, coins: 9)
  take_slices(edit other, [5, 4, 3, 2, 1, 0])
  replayed.contest = other
  if each(false, true) {
    replayed.end_break(was.since)
    if each(false, true) { was.end_break(was.since) }
  }

  expect finished_walls_stay(was, was, anyone)
  expect not finished_walls_stay(was, replayed, anyone)
}

test "every wall begins as the lobby showed" {
  rule = "every wall begins as the lobby showed"
  var was = anns_break()
  change_match(edit was, contest => contest.press_ready(1))
  expect rule_broken_in(was, "ann", booth => booth.end_break(booth.since)) is none
  for (wall, coins) in [(plain_wall(), 21), (sample_wall(), 20)] {
    expect rule_broken_in(
      was,
      "ann",
      booth => change_match(edit booth, contest => contest.begin_next_wall(wall, coins)),
    ) == rule
  }

  expect rule_broken_in(was, "ann", booth => {
    booth.end_break(booth.since)
    change_match(edit booth, contest => contest.play(0, :peek(0)))
  }) == rule

  expect rule_broken_in(was, "ann", booth => booth.walls[1] = plain_wall())
    == "a game only goes forward, with the same players"
}

// Likewise, this asks the rule itself.
test "no coin is refunded, and no slice changes hands" {
  (made, instead) =
    each((Choice.drop(4, 3), Choice.drop(4, 2)), (Choice.drop(5, 3), Choice.drop(4, 3)))
  was = Booth { ..anns_booth(), contest: match_after([made]) }
  expect nothing_is_given_back(was, was, anyone)
  expect not nothing_is_given_back(was, Booth { ..was, contest: match_after([instead]) }, anyone)
}

// ## Deleting games

// Ann and Bo have finished `count` games, each `gap` after the last. The first has the code "100".
fn with_finished_games(count: Int, gap: Duration) -> State {
  var state = State {}, contest = posted_match()
  for seat in 0..2 {
    contest.give_up(seat) catch _ { never }
  }

  for i in 0..count {
    state.booths.insert("{100 + i}", Booth {
      ..anns_booth(),
      contest,
      since: Moment.epoch() + gap * i,
    })
  }

  state
}

fn rule_broken_by_deleting(before: State, user_id: Str, codes: [Str]) -> Text? {
  rule_broken(before, user_id, waited: 1h, state => {
    for code in codes { state.booths.remove(code) }
  })
}

test "a game that's unfinished, or on anyone's list, is never deleted" {
  (user_id, gap) = (each("", "ann", "cy"), each(0s, 1s))
  rule = "a game that's on someone's list isn't deleted"
  var state = with_finished_games(51, gap)
  expect rule_broken_by_deleting(state, user_id, ["100"]) is none
  expect rule_broken_by_deleting(state, user_id, [each("101", "150")]) == rule
  expect rule_broken_by_deleting(state, user_id, ["100", "101"]) == rule

  _ = state.booths.update("100", booth => booth.players[1] = :person("cy"))
  expect rule_broken_by_deleting(state, user_id, ["100"]) == rule
  _ = state.booths.update("100", booth => booth.players[1] = :regular(:gus))
  expect rule_broken_by_deleting(state, user_id, ["100"]) is none

  _ = state.booths.update("100", booth => booth.contest = posted_match())
  expect rule_broken_by_deleting(state, user_id, ["100"])
    == if user_id == "ann" {
      "a game only goes forward, with the same players"
    } else {
      "only the host sets up, starts or closes a booth"
    }
}

test "a sweep leaves the latest 50 undeleted, in batches of any size" {
  (count, gap, batch_size) = (each(0, 50, 60), each(0s, 1s), each(1, 7, 60))
  var state = with_finished_games(count, gap), last = state.sweep_after(none, batch_size)
  while last is not none { last = state.sweep_after(last, batch_size) }
  expect state.booths.all().keys() == List.filled_by(min(count, 50), i => "{50 + count + i}")
}

// ## Seats

test "nobody is seated by someone else" {
  (lobby, rule) = (anns_booth(), "nobody is seated by someone else")
  expect rule_broken_in(lobby, "cy", booth => booth.players.push(:person("cy"))) is none
  expect rule_broken_in(lobby, "ann", booth => booth.players.push(:person("cy"))) == rule
  expect rule_broken_in(lobby, "ann", booth => booth.players.push(:regular(:gus))) is none
  expect rule_broken_in(lobby, "bo", booth => booth.players.push(:regular(:gus))) == rule
}

test "the host has the first seat" {
  rule = "the host has the first seat"
  expect rule_broken_in(anns_booth(), each("ann", "bo"), booth => booth.players.reverse()) == rule
  expect rule_broken_in(anns_booth(), "ann", booth => booth.unseat(:person("ann"))) == rule
  expect rule_broken_by_opening("BCDFGHJKMN", Booth { ..anns_booth(), players: [] }, "ann") == rule
}

test "a player who was removed doesn't come back" {
  (was, rule) =
    (Booth { ..anns_booth(), barred: ["cy"] }, "a player who was removed doesn't come back")
  expect rule_broken_in(was, "di", booth => booth.players.push(:person("di"))) is none
  expect rule_broken_in(was, "cy", booth => booth.players.push(:person("cy"))) == rule
  expect rule_broken_in(was, "ann", booth => booth.barred.clear()) == rule
}

// ## Who may move

test "nobody moves for a player who still has time" {
  (after_bo, rule) =
    (match_after([:drop(5, 3), :peek(0)]), "nobody moves for a player who still has time")
  expect rule_broken_in(anns_game(), "bo", booth => booth.contest = after_bo) is none
  expect rule_broken_in(anns_game(), "ann", waited: 2m, booth => booth.contest = after_bo) == rule
  expect rule_broken_in(
    anns_game(),
    each("ann", "cy", ""),
    waited: 119s,
    booth => booth.contest = after_bo,
  ) == rule
}

test "the house never chooses a person's move, though their time has run out" {
  (due, rule) = (Moment.epoch() + 2m, "the house never chooses a person's move")
  var missed = match_after([:drop(5, 3)]), gave_up = copy missed
  missed.miss_turn()
  gave_up.give_up(1)
  expect rule_broken_in(anns_game(), "", waited: 2m, booth => save_move(edit booth, missed, due))
    is none

  (dropped, peeked) =
    (match_after([:drop(5, 3), :drop(0, 1)]), match_after([:drop(5, 3), :peek(0)]))
  for contest in [dropped, peeked, gave_up] {
    expect rule_broken_in(anns_game(), "", waited: 2m, booth => save_move(edit booth, contest, due))
      == rule
  }

  var with_gus = anns_game()
  with_gus.players[1] = :regular(:gus)
  expect rule_broken_in(with_gus, "", waited: 2m, booth => save_move(edit booth, dropped, due))
    is none
}

test "nobody gives up or presses Ready for another" {
  (user_id, is_leaving) = (each("bo", "ann", "cy", ""), each(false, true))
  broken = rule_broken_in(anns_break(), user_id, waited: 2m, booth => {
    change_match(edit booth, contest => if is_leaving {
      contest.give_up(1)
    } else {
      contest.press_ready(1)
    })
  })

  expect broken
    == if user_id == "bo" {
      none
    } else {
      some(Text("nobody gives up or presses Ready for another"))
    }
}

// ## The clock

test "a break isn't cut short" {
  (was, start, rule) = (anns_break(), Moment.epoch(), "a break isn't cut short")
  expect rule_broken_in(was, "", waited: 2m, booth => booth.end_break(start + 2m)) is none
  expect rule_broken_in(was, "", waited: 119s, booth => booth.end_break(start + 119s)) == rule
  expect rule_broken_in(
    was,
    each("ann", "bo", "cy"),
    waited: 2m,
    booth => booth.end_break(start + 2m),
  ) == rule
}

test "a turn's clock starts when the turn does" {
  (now, rule) = (Moment.epoch() + 1m, "a turn's clock starts when the turn does")
  after_bo = match_after([:drop(5, 3), :peek(0)])
  expect rule_broken_in(
    anns_game(),
    "bo",
    waited: 1m,
    booth => save_move(edit booth, after_bo, now),
  ) is none
  expect rule_broken_in(anns_game(), "bo", waited: 1m, booth => booth.contest = after_bo) == rule
  expect rule_broken_in(anns_game(), "bo", waited: 1m, booth => booth.since = now) == rule
  expect rule_broken_in(anns_booth(), "ann", waited: 1m, booth => booth.contest = posted_match())
    == rule

  var without_ann = match_after([:drop(5, 3)])
  without_ann.give_up(0)
  expect rule_broken_in(anns_game(), "ann", waited: 1m, booth => booth.contest = without_ann)
    is none
  expect rule_broken_in(
    anns_game(),
    "ann",
    waited: 1m,
    booth => save_move(edit booth, without_ann, now),
  ) == rule
}

test "only the house restarts a clock, once it has run out, and with the whole limit" {
  (due, rule) = (Moment.epoch() + 2m, "a turn's clock starts when the turn does")
  expect rule_broken_in(anns_game(), "", waited: 2m, booth => booth.since = due) is none
  expect rule_broken_in(
    anns_game(),
    each("ann", "bo", "cy"),
    waited: 2m,
    booth => booth.since = due,
  ) == rule
  expect rule_broken_in(anns_game(), "", waited: 119s, booth => booth.since = due - 1s) == rule
  expect rule_broken_in(anns_game(), "", waited: 2m, booth => booth.since = due + each(-1s, 1s))
    == rule
}

test "a wall begins with a whole turn, and a Ready doesn't restart the break's clock" {
  (now, rule) = (Moment.epoch() + 2m, "a turn's clock starts when the turn does")
  expect rule_broken_in(anns_break(), "", waited: 2m, booth => booth.end_break(booth.since)) == rule
  expect rule_broken_in(anns_break(), "ann", waited: 2m, booth => {
    change_match(edit booth, contest => contest.press_ready(0))
    booth.since = now
  }) == rule
}
