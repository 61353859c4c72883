import random
import ../share/notebook { Estimate }
import ../share/pie { Slice, sample_wall }
import ./regulars
import ./helpers/offline { new_leg, take_turns }

test "the drop that meets the price takes the slice that others paid for" {
  var leg = new_leg(3)
  take_turns(edit leg, [:drop(0, 2), :drop(0, 1)])
  expect leg.takers[0] is none
  take_turns(edit leg, [:drop(0, 1)])
  expect leg.takers[0] == 2 and leg.purses == [10, 11, 11]
}

test "a drop that passes the price gets no change" {
  var leg = new_leg(2)
  take_turns(edit leg, [:drop(0, 3), :drop(0, 3)])
  expect leg.takers[0] == 1 and leg.purses == [9, 9]
}

test "a peek costs a coin, which doesn't go into the window" {
  var leg = new_leg(2)
  take_turns(edit leg, [:drop(0, 3), :peek(0), :peek(0)])
  expect leg.moves[2].deed == :peeked(0, 3)
  expect leg.takers[0] is none and leg.purses == [8, 11]
}

test "a move that breaks a rule is refused, with the reason" {
  var leg = new_leg(2, coins: 5)
  expect leg.play(each(1, 4), :peek(0)) fails LegRefusal.out_of_turn
  take_turns(edit leg, [:drop(5, 3), :drop(1, 1)])
  expect leg.play(0, :drop(5, 1)) fails LegRefusal.already_open
  expect leg.play(0, :peek(5)) fails LegRefusal.already_open
  expect leg.play(0, :drop(1, 3)) fails LegRefusal.too_few_coins
}

test "play skips an empty purse, and ends when the coins run out" {
  var leg = new_leg(3, coins: 3)
  take_turns(edit leg, [:drop(3, 1), :drop(4, 3), :peek(2), :drop(3, 2)])
  expect leg.turn == 2
  take_turns(edit leg, [:peek(2)])
  expect leg.turn == 2
  take_turns(edit leg, [:peek(2)])
  expect leg.play(2, :peek(2)) fails LegRefusal.wall_over
}

test "a leg ends when the pie runs out, though coins are left" {
  var leg = new_leg(2, coins: 30)
  for slot in 0..6 {
    while leg.takers[slot] is none { take_turns(edit leg, [:drop(slot, 3)]) }
  }

  expect leg.is_over() and leg.purses == [9, 12]
}

test "turns go round in order from whoever is first" {
  var leg = Leg(sample_wall(), 4, 9, 2)
  for seat in [2, 3, 0, 1, 2] {
    expect leg.turn == seat
    take_turns(edit leg, [:peek(0)])
  }
}

test "a missed turn costs a coin, and only the third in a row costs the purse" {
  var leg = new_leg(2)
  for _ in 0..4 { leg.miss_turn() }
  take_turns(edit leg, [:peek(0)])
  for _ in 0..2 { leg.miss_turn() }
  expect leg.purses == [8, 0] and leg.turn == 0
}

test "a run of misses carries on from earlier walls, until a drop or a peek ends it" {
  var first = new_leg(2, coins: 2), second = new_leg(2), third = new_leg(2)
  for _ in 0..2 {
    first.miss_turn()
    take_turns(edit first, [:peek(0)])
  }

  for _ in 0..2 { second.miss_turn([first]) }
  expect second.moves.map(move => move.deed) == [:timed_out(12), :missed]

  var later_miss = copy third
  later_miss.miss_turn([first, second])
  expect later_miss.purses == [0, 12]

  take_turns(edit third, [each(:peek(0), :drop(0, 1)), :peek(0)])
  third.miss_turn([first, second])
  expect third.purses == [10, 11]
}

test "a player who gives up keeps their plate, and the last to give up ends the leg" {
  var leg = new_leg(2)
  take_turns(edit leg, [:drop(5, 3)])
  leg.give_up(0)
  expect leg.takers[5] == 0 and leg.purses == [0, 12] and leg.turn == 1
  leg.give_up(1)
  expect leg.is_over()
}

// ## What each player sees

fn actions_seen_by(leg: Leg, seat: Seat) -> List<Action> {
  leg.seen_by(seat).events.map(event => event.action)
}

test "a player sees their own drops and peeks, and only hears the others'" {
  var leg = new_leg(3)
  take_turns(edit leg, [:drop(1, 2), :peek(1)])
  expect actions_seen_by(leg, 0) == [:dropped(1, 2), :peeked(none)]
  expect actions_seen_by(leg, 1) == [:dropped(none, 2), :peeked(Glimpse { slot: 1, total: 2 })]
  expect actions_seen_by(leg, 2) == [:dropped(none, 2), :peeked(none)]
}

test "an open door shows the drops that paid for it, but no peek and no other drop" {
  var leg = new_leg(4)
  take_turns(edit leg, [:drop(1, 2), :peek(1), :drop(2, 1), :drop(1, 3)])
  expect actions_seen_by(leg, 3)
    == [:dropped(1, 2), :peeked(none), :dropped(none, 1), :opened(1, 3)]
}

test "a window that never opens keeps its secrets after the leg" {
  var leg = new_leg(2, coins: 3)
  take_turns(edit leg, [:drop(3, 3), :drop(4, 3)])
  expect leg.is_over()
  expect actions_seen_by(leg, 0) == [:dropped(3, 3), :dropped(none, 3)]
}

// ## What each player can work out

test "a peek pins a total down, until more coins fall unseen" {
  var leg = new_leg(2)
  take_turns(edit leg, [:drop(4, 1), :drop(4, 2)])
  expect notebook.estimate(leg.seen_by(0), 4) == Estimate { least: 1, most: 3 }
  take_turns(edit leg, [:peek(4)])
  expect notebook.estimate(leg.seen_by(0), 4) == Estimate { least: 3, most: 3 }
  expect notebook.estimate(leg.seen_by(0), 3) == Estimate { least: 0, most: 0 }
  take_turns(edit leg, [:drop(3, 3)])
  expect notebook.estimate(leg.seen_by(0), 4) == Estimate { least: 3, most: 6 }
  expect notebook.estimate(leg.seen_by(0), 5) == Estimate { least: 0, most: 2 }
  expect notebook.unplaced_coins(leg.seen_by(0)) == 3
}

test "coins that are heard with one window left can only be in that one" {
  var leg = new_leg(2, coins: 30)
  for slot in [0, 0, 1, 1, 2, 2, 3, 3, 3, 5, 4] { take_turns(edit leg, [:drop(slot, 3)]) }
  expect notebook.estimate(leg.seen_by(1), 4) == Estimate { least: 3, most: 3 }
  expect notebook.unplaced_coins(leg.seen_by(1)) == 0
}

test "nobody's notebook is ever wrong" (choices: List<Choice>) {
  var leg = new_leg(3, coins: 30)
  for choice in choices {
    leg.play(leg.turn else return, choice) catch _ { continue }
    for seat in 0..3 { check_notebook(leg, leg.seen_by(seat)) }
  }
}

test "a notebook holds up at any wall, through to the end of the leg" (seed: u32) {
  var rng = random.new(seed)
  wall = sample_wall().map(slice => Slice { ..slice, price: rng.between(1, 20) })
  var leg = Leg(wall, 3, rng.between(1, 40), 0)
  while leg.turn is some(seat) {
    choice = rng.choice(regulars.open_choices(leg.seen_by(seat))) else never
    if rng.below(20) == 0 { leg.miss_turn() } else { leg.play(seat, choice) }
    for viewer in 0..3 { check_notebook(leg, leg.seen_by(viewer)) }
  }
}

fn check_notebook(leg: Leg, sight: Sight) {
  var unplaced = 0, closed = List<Estimate>(), coins_inside = 0
  for slot, taker in leg.takers {
    (estimate, total) = (notebook.estimate(sight, slot), total_in(leg.moves, slot))
    if taker is none {
      expect estimate.least <= total <= estimate.most
      unplaced += total - estimate.least
      closed.push(estimate)
      coins_inside += total
    } else {
      expect [0, 1, 2].sum(seat => notebook.paid_by(sight, seat, slot)) == total
    }
  }

  expect notebook.unplaced_coins(sight) == unplaced

  // Everyone can count the coins that are behind closed doors. So at either end of a window's
  // range, the rest of them have to fit the other windows' ranges.
  (fewest, most) = (closed.sum(estimate => estimate.least), closed.sum(estimate => estimate.most))
  for estimate in closed {
    expect coins_inside - estimate.least <= most - estimate.most
    expect coins_inside - estimate.most >= fewest - estimate.least
  }
}

// ## The story of a window

// The least and the most that each line says was in the window.
fn story_totals(leg: Leg, seat: Seat, slot: Slot) -> List<(Int, Int)> {
  notebook.story(leg.seen_by(seat), slot).map(line => (line.inside.least, line.inside.most))
}

test "a taken slice's story has every drop with its total, and only the reader's peeks" {
  var leg = new_leg(3)
  take_turns(edit leg, [:drop(1, 2), :peek(1), :drop(2, 1), :drop(1, 1), :peek(2), :drop(1, 3)])
  expect story_totals(leg, 1, 1) == [(2, 2), (2, 2), (3, 3), (6, 6)]
  expect story_totals(leg, each(0, 2), 1) == [(2, 2), (3, 3), (6, 6)]
}

test "a closed window's story has a range, unless the reader can tell its total" {
  var leg = new_leg(2)
  take_turns(edit leg, [:drop(4, 1), :drop(each(3, 4), 2), :drop(4, 1)])
  expect story_totals(leg, 0, 4) == [(1, 1), (2, 4)]

  // A door that stayed shut had less than its price.
  take_turns(edit leg, [:drop(2, 3), :drop(5, 1), :peek(0), :drop(5, 1)])
  expect story_totals(leg, 0, 5) == [(1, 1), (2, 2)]
}

test "a peek narrows the totals of the drops before it, and of those after" {
  var leg = new_leg(2)
  take_turns(edit leg, [:peek(0), :drop(4, 3), :drop(4, 1), :drop(3, 1), :peek(4), :peek(0)])
  take_turns(edit leg, [:drop(4, 2)])
  expect story_totals(leg, 0, 4) == [(3, 4), (4, 4), (6, 6)]
}

test "the story of the last closed window has exact totals, and still no rival's drop" {
  var leg = new_leg(2, coins: 30)
  for slot in [0, 0, 1, 1, 2, 2, 3, 3, 3, 5] { take_turns(edit leg, [:drop(slot, 3)]) }
  take_turns(edit leg, [:drop(4, 2), :drop(4, 1), :drop(4, 3), :drop(4, 1)])
  expect story_totals(leg, 1, 4) == [(3, 3), (7, 7)]
}

test "every story is true at any wall, and has just the moves that its reader may see" (seed: u32) {
  var rng = random.new(seed)
  wall = sample_wall().map(slice => Slice { ..slice, price: rng.between(1, 20) })
  players = rng.between(2, 6)
  var leg = Leg(wall, players, rng.between(1, 25), 0)
  while leg.turn is some(seat) {
    choice = rng.choice(regulars.open_choices(leg.seen_by(seat))) else never
    if rng.below(20) == 0 { leg.miss_turn() } else { leg.play(seat, choice) }
  }

  for reader in 0..players {
    for slot in 0..window_count { check_story(leg, reader, slot) }
  }
}

fn check_story(leg: Leg, reader: Seat, slot: Slot) {
  is_taken = leg.takers[slot] is not none
  var told = List<(Event, Int)>()
  for at, move in leg.moves {
    is_told = match move.deed {
      :dropped(there, _) | :opened(there, _) => there == slot and (is_taken or move.seat == reader)
      :peeked(there, _) => there == slot and move.seat == reader
      else => false
    }

    event = Event { seat: move.seat, action: move.deed.in_full() }
    if is_told { told.push((event, total_in(leg.moves[..at + 1], slot))) }
  }

  lines = notebook.story(leg.seen_by(reader), slot)
  expect lines.size == told.size
  for i, line in lines {
    (event, total) = told[i]
    expect line.event == event and line.inside.least <= total <= line.inside.most
    if is_taken { expect line.inside.least == line.inside.most }
    if not is_taken { expect line.inside.most < leg.wall[slot].price }
  }
}
