// A game in words, for the player who is looking at it.
import ../../share/match_sight { MatchSight }
import ../../share/notebook { Estimate, StoryLine }
import ../../share/sight { Event, Sight }
import ./shown_wall { ShownWall }

pub fn coins(count: Int) -> Text { count.with_noun("coin", "coins") }

// What a heading needs, to say which wall it's about.
pub fn on_wall(wall: ShownWall) -> Text {
  if wall.is_only_wall { "" } else { " on wall {wall.index + 1}" }
}

pub fn game_or_match(contest: MatchSight) -> Str {
  if contest.wall_count > 1 { "match" } else { "game" }
}

pub fn headline(contest: MatchSight) -> Text {
  if contest.is_over { return "The {game_or_match(contest)} is over" }
  seat = contest.sight.turn else return break_headline(contest)
  if seat == contest.sight.seat { "Your turn" } else { "{contest.diners[seat].name}'s turn" }
}

pub fn break_headline(contest: MatchSight) -> Text {
  next = contest.wall_index() + 2
  if contest.awaited.has(contest.sight.seat) {
    "Ready for wall {next}?"
  } else {
    "Wall {next} is next"
  }
}

pub fn awaited(contest: MatchSight) -> Text {
  var names = contest.awaited.map(seat => if seat == contest.sight.seat {
    Text("you")
  } else {
    copy contest.diners[seat].name
  })

  last = names.pop() else return ""
  if names.is_empty() {
    "Waiting for {last}."
  } else {
    "Waiting for {names.join(", ")} and {last}."
  }
}

fn flavor_at(sight: Sight, slot: Int) -> Text { sight.wall[slot].flavor.title }

// Two windows may hold the same flavor, so a window always goes by its number too.
pub fn window_name(sight: Sight, slot: Int) -> Text { "No. {slot + 1} {flavor_at(sight, slot)}" }

pub fn describe(wall: ShownWall, event: Event) -> Text {
  (who, sight) = (wall.names[event.seat], wall.sight)
  match event.action {
    :dropped(none, count) => "{who} dropped {coins(count)} somewhere."
    :dropped(some(slot), count) => "{who} dropped {coins(count)} into {window_name(sight, slot)}."
    :opened(slot, count) => "{who} dropped {coins(count)} and took {window_name(sight, slot)}!"
    :peeked(none) => "{who} peeked at a window."
    :peeked(some(glimpse)) =>
      "{who} peeked at {window_name(sight, glimpse.slot)} and saw {coins(glimpse.total)}."
    :missed => "{who} ran out of time and lost a coin."
    :timed_out(count) => "{who} ran out of time again and lost a purse of {coins(count)}."
    :gave_up(0) => "{who} left the game."
    :gave_up(count) => "{who} left the game and lost {coins(count)}."
  }
}

// A line of the story of the window at `slot`.
pub fn tell(wall: ShownWall, slot: Int, line: StoryLine) -> Text {
  (who, inside) = (wall.names[line.event.seat], figure(line.inside))
  making: Text = "making {inside} of {wall.sight.wall[slot].price}"
  match line.event.action {
    :dropped(_, count) => "{who} dropped {coins(count)}, {making}."
    :opened(_, count) => "{who} dropped {coins(count)}, {making}, and took it."
    :peeked(some(glimpse)) => "{who} peeked and saw {coins(glimpse.total)}."
    else => panic("a story has only drops and its reader's peeks")
  }
}

fn figure(estimate: Estimate) -> Text {
  Estimate { least, most } = estimate
  if least == most { "{least}" } else { "{least}–{most}" }
}

// Whether this says more than the other players know.
pub fn is_own_secret(sight: Sight, event: Event) -> Bool {
  match event.action {
    :dropped(some(slot), _) => sight.takers[slot] is none
    :peeked(some(_)) => true
    else => false
  }
}

pub fn contents(sight: Sight, slot: Int) -> Text {
  estimate = notebook.estimate(sight, slot)
  if estimate.most == 0 { return "Empty" }
  inside: Text = "{figure(estimate)} inside"
  own = notebook.paid_by(sight, sight.seat, slot)
  if own == 0 { inside } else { "{inside}, {own} yours" }
}

// Who paid for a slice that has been taken, with the most generous first.
pub fn receipt(wall: ShownWall, slot: Int) -> Text {
  shares = List.filled_by(wall.names.size, seat => (seat, notebook.paid_by(wall.sight, seat, slot)))
  payers = shares.filter(((_, paid)) => paid > 0).sorted_by(((_, paid)) => -paid)
  "Paid: {payers.map(((seat, paid)) => "{wall.names[seat]} {paid}").join(", ")}"
}
