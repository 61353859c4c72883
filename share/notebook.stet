// What a careful player could work out with a pencil. It all comes from their own Sight, so it
// can't give away a secret.
part story

import ./sight { Event, Sight }

// The coins behind a closed door are within this range. It's worked out coin by coin, so it may
// include a total that no choice of whole handfuls would give.
pub data Estimate { least: Int, most: Int }

pub fn estimate(sight: Sight, slot: Int) -> Estimate {
  (known, unfound) = (known_coins(sight, slot), unfound_coins(sight))
  rooms = List.filled_by(sight.wall.size, window => min(room_in(sight, window), unfound))

  // Whatever won't fit in the other windows has to be in this one.
  overflow = max(0, unfound - (rooms.sum() - rooms[slot]))
  Estimate { least: known + overflow, most: known + rooms[slot] }
}

// How many of the coins that this player has heard fall could still be in more than one window.
pub fn unplaced_coins(sight: Sight) -> Int {
  var unplaced = unfound_coins(sight)
  for slot, taker in sight.takers {
    if taker is none {
      unplaced -= estimate(sight, slot).least - known_coins(sight, slot)
    }
  }

  unplaced
}

// How many coins this player has heard fall, and hasn't found by a peek or an open door.
fn unfound_coins(sight: Sight) -> Int {
  var unfound = sight.events.sum(unseen_coins)
  for slot, taker in sight.takers {
    if taker is none {
      unfound -= known_coins(sight, slot) - paid_by(sight, sight.seat, slot)
    }
  }

  unfound
}

// How many coins could have gone into a window unseen, without opening it.
fn room_in(sight: Sight, slot: Int) -> Int {
  if sight.takers[slot] is not none { return 0 }
  (_, since_peek) = last_peek(sight, slot)
  short_of_price = sight.wall[slot].price - 1 - known_coins(sight, slot)
  min(sight.events[since_peek..].sum(unseen_coins), short_of_price)
}

// The coins that `seat` is known to have dropped into a window.
pub fn paid_by(sight: Sight, seat: Int, slot: Int) -> Int {
  sight.events.sum(event => if event.seat == seat { coins_into(event, slot) } else { 0 })
}

fn known_coins(sight: Sight, slot: Int) -> Int {
  (total, since_peek) = last_peek(sight, slot)
  total + sight.events[since_peek..].sum(event => coins_into(event, slot))
}

// The total that the player last saw in a window, and where that is among the events. A window that
// they've never peeked at was last seen empty, at the start.
fn last_peek(sight: Sight, slot: Int) -> (Int, Int) {
  for at, event in reverse sight.events {
    if event.action is :peeked(some(glimpse)) and glimpse.slot == slot {
      return (glimpse.total, at)
    }
  }

  (0, 0)
}

fn coins_into(event: Event, window: Int) -> Int {
  match event.action {
    :dropped(some(slot), coins) | :opened(slot, coins) => if slot == window { coins } else { 0 }
    else => 0
  }
}

fn unseen_coins(event: Event) -> Int {
  if event.action is :dropped(none, coins) { coins } else { 0 }
}
