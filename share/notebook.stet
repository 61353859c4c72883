// What a careful player could work out with a pencil. It all comes from their own Sight, so it
// can't give away a secret.
import ./sight { Event, Sight }

// The fewest and the most coins that can be behind a closed door.
pub data Estimate { least: Int, most: Int }

pub fn estimate(sight: Sight, slot: Int) -> Estimate {
  least = known_coins(sight, slot)
  (_, since_peek) = last_peek(sight, slot)
  could_be_here = min(sight.events[since_peek..].sum(unseen_coins), unplaced_coins(sight))
  Estimate { least, most: min(least + could_be_here, sight.wall[slot].price - 1) }
}

// How many coins this player has heard fall, and hasn't found by a peek or an open door.
pub fn unplaced_coins(sight: Sight) -> Int {
  var unplaced = sight.events.sum(unseen_coins)
  for slot, taker in sight.takers {
    if taker is none {
      unplaced -= known_coins(sight, slot) - paid_by(sight, sight.seat, slot)
    }
  }

  unplaced
}

// The coins that `seat` is known to have dropped into a window.
pub fn paid_by(sight: Sight, seat: Int, slot: Int) -> Int {
  sight.events.sum(event => if event.seat == seat { coins_into(event, slot) } else { 0 })
}

pub fn known_coins(sight: Sight, slot: Int) -> Int {
  (total, since_peek) = last_peek(sight, slot)
  total + sight.events[since_peek..].sum(event => coins_into(event, slot))
}

// The total that the player last saw in a window, and where that is among the events. A window that
// they've never peeked at was last seen empty, at the start.
fn last_peek(sight: Sight, slot: Int) -> (Int, Int) {
  for at, event in reverse sight.events {
    if event.action is :peeked(some(glimpse)) and glimpse.slot == slot {
      return (glimpse.total, at)
    }
  }

  (0, 0)
}

fn coins_into(event: Event, window: Int) -> Int {
  match event.action {
    :dropped(some(slot), coins) | :opened(slot, coins) => if slot == window { coins } else { 0 }
    else => 0
  }
}

fn unseen_coins(event: Event) -> Int {
  if event.action is :dropped(none, coins) { coins } else { 0 }
}
