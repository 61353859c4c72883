// A game in words, for the player who is looking at it.
import ../../share/notebook { Estimate, StoryLine }
import ../../share/sight { Event, Sight }
import ../../src/booths { Round }

pub fn coins(count: Int) -> Text { count.with_noun("coin", "coins") }

pub fn name_at(round: Round, seat: Int) -> Text {
  if seat == round.sight.seat { "You" } else { round.diners[seat].name }
}

// The walls that have begun, in order.
pub fn walls_of(round: Round) -> List<Sight> { round.earlier + [round.sight] }

// What a heading needs, to say which wall it's about.
pub fn on_wall(round: Round) -> Text {
  if round.wall_count > 1 { " on wall {round.earlier.size + 1}" } else { "" }
}

pub fn break_headline(round: Round) -> Text {
  next = round.earlier.size + 2
  if round.awaited.has(round.sight.seat) { "Ready for wall {next}?" } else { "Wall {next} is next" }
}

pub fn awaited(round: Round) -> Text {
  var names = round.awaited.map(seat => if seat == round.sight.seat {
    Text("you")
  } else {
    copy round.diners[seat].name
  })

  last = names.pop() else return ""
  if names.is_empty() {
    "Waiting for {last}."
  } else {
    "Waiting for {names.join(", ")} and {last}."
  }
}

fn flavor_at(sight: Sight, slot: Int) -> Text { sight.wall[slot].flavor.title }

// Two windows may hold the same flavor, so a window always goes by its number too.
pub fn window_name(sight: Sight, slot: Int) -> Text { "No. {slot + 1} {flavor_at(sight, slot)}" }

pub fn describe(round: Round, event: Event) -> Text {
  (who, sight) = (name_at(round, event.seat), round.sight)
  match event.action {
    :dropped(none, count) => "{who} dropped {coins(count)} somewhere."
    :dropped(some(slot), count) => "{who} dropped {coins(count)} into {window_name(sight, slot)}."
    :opened(slot, count) => "{who} dropped {coins(count)} and took {window_name(sight, slot)}!"
    :peeked(none) => "{who} peeked at a window."
    :peeked(some(glimpse)) =>
      "{who} peeked at {window_name(sight, glimpse.slot)} and saw {coins(glimpse.total)}."
    :missed => "{who} ran out of time and lost a coin."
    :timed_out(count) => "{who} ran out of time again and lost a purse of {coins(count)}."
    :gave_up(0) => "{who} left the game."
    :gave_up(count) => "{who} left the game and lost {coins(count)}."
  }
}

// A line of the story of the window at `slot`.
pub fn tell(round: Round, slot: Int, line: StoryLine) -> Text {
  (who, inside) = (name_at(round, line.event.seat), figure(line.inside))
  making: Text = "making {inside} of {round.sight.wall[slot].price}"
  match line.event.action {
    :dropped(_, count) => "{who} dropped {coins(count)}, {making}."
    :opened(_, count) => "{who} dropped {coins(count)}, {making}, and took it."
    :peeked(some(glimpse)) => "{who} peeked and saw {coins(glimpse.total)}."
    else => panic("a story has only drops and its reader's peeks")
  }
}

fn figure(estimate: Estimate) -> Text {
  Estimate { least, most } = estimate
  if least == most { "{least}" } else { "{least}–{most}" }
}

// Whether this says more than the other players know.
pub fn is_own_secret(sight: Sight, event: Event) -> Bool {
  match event.action {
    :dropped(some(slot), _) => sight.takers[slot] is none
    :peeked(some(_)) => true
    else => false
  }
}

pub fn contents(sight: Sight, slot: Int) -> Text {
  estimate = notebook.estimate(sight, slot)
  if estimate.most == 0 { return "Empty" }
  inside: Text = "{figure(estimate)} inside"
  own = notebook.paid_by(sight, sight.seat, slot)
  if own == 0 { inside } else { "{inside}, {own} yours" }
}

// Who paid for a slice that has been taken, with the most generous first.
pub fn receipt(round: Round, slot: Int) -> Text {
  shares =
    List.filled_by(round.diners.size, seat => (seat, notebook.paid_by(round.sight, seat, slot)))
  payers = shares.filter(((_, paid)) => paid > 0).sorted_by(((_, paid)) => -paid)
  "Paid: {payers.map(((seat, paid)) => "{name_at(round, seat)} {paid}").join(", ")}"
}
