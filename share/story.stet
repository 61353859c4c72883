// The moves that were made at one window, as far as a player may know them.
part of notebook

// A drop or a peek, its place among the events, and the coins that were in the window after it.
pub data StoryLine { key at: Int, event: Event, inside: Estimate }

// The oldest move is first. A Sight doesn't say where anyone else peeked, or which closed window
// they dropped into, so those moves are in no story.
pub fn story(sight: Sight, slot: Int) -> List<StoryLine> {
  require 0 <= slot < sight.takers.size

  claim result.map(line => line.event) == sight.events.filter(event => is_at(event, slot))
  claim every line in result { sight.events.get(line.at) == line.event }

  // Each player's drops add up to what they're shown to have paid.
  claim every seat: Int {
    result.sum(line => if line.event.seat == seat { coins_dropped(line.event) } else { 0 })
      == paid_by(sight, seat, slot)
  }

  claim if sight.takers[slot] is not none {
    every line in result { line.inside.least == line.inside.most }
  }

  // Every total is true, wherever the unseen coins fell.
  claim every totals: List<Int> {
    if could_have_held(sight, slot, totals) {
      every line in result { line.inside.least <= totals[line.at + 1] <= line.inside.most }
    }
  }

  var lines = List<StoryLine>()
  for at, event in sight.events {
    if coins_into(event, slot) > 0 or total_seen(event, slot) is not none {
      lines.push(StoryLine { at, event, inside: estimate_after(sight, slot, at + 1) })
    }
  }

  lines
}

// The coins that were in a window after the first `count` moves. An open door shows every drop, but
// behind a closed one there may be any of the coins that were only heard.
fn estimate_after(sight: Sight, slot: Int, count: Int) -> Estimate {
  if sight.takers[slot] is not none {
    total = sight.events[..count].sum(event => coins_into(event, slot))
    return Estimate { least: total, most: total }
  }

  (early, late) = (count_forward(sight, slot, count), count_back(sight, slot, count))
  Estimate { least: max(early.least, late.least), most: min(early.most, late.most) }
}

// What the player could tell at the time.
fn count_forward(sight: Sight, slot: Int, count: Int) -> Estimate {
  require 0 <= count <= sight.events.size and sight.takers[slot] is none

  claim bounds(result, sight, slot, count)

  var inside = Estimate { least: 0, most: 0 }
  for at in 0..count {
    invariant bounds(inside, sight, slot, at)

    event = sight.events[at]
    inside.least += coins_into(event, slot)
    inside.most += coins_into(event, slot) + unseen_coins(event)
    if total_seen(event, slot) is some(total) { inside = Estimate { least: total, most: total } }
  }

  inside
}

// What they can tell from all that came later.
fn count_back(sight: Sight, slot: Int, count: Int) -> Estimate {
  require 0 <= count <= sight.events.size and sight.takers[slot] is none

  claim bounds(result, sight, slot, count)

  var inside = estimate(sight, slot)
  for at in reverse count..sight.events.size {
    invariant bounds(inside, sight, slot, at)

    event = sight.events[at]
    inside.least -= coins_into(event, slot) + unseen_coins(event)
    inside.most -= coins_into(event, slot)
    if total_seen(event, slot) is some(total) { inside = Estimate { least: total, most: total } }
  }

  inside
}

fn total_seen(event: Event, slot: Int) -> Int? {
  if event.action is :peeked(some(glimpse)) and glimpse.slot == slot { glimpse.total } else { none }
}

// ## The terms of the claims

spec fn is_at(event: Event, window: Int) -> Bool {
  match event.action {
    :dropped(some(slot), _) | :opened(slot, _) => slot == window
    :peeked(some(glimpse)) => glimpse.slot == window
    else => false
  }
}

spec fn coins_dropped(event: Event) -> Int {
  if event.action is :dropped(_, coins) | :opened(_, coins) { coins } else { 0 }
}

// Whether all that this player knows would fit a window that held `totals[n]` coins after n moves.
pub spec fn could_have_held(sight: Sight, slot: Int, totals: [Int]) -> Bool {
  is_closed = sight.takers[slot] is none
  totals.size == sight.events.size + 1
    and totals[0] == 0
    and (every at, event in sight.events {
      fits(event, slot, is_closed, totals[at], totals[at + 1])
    })
    and if is_closed {
      estimate(sight, slot).least <= totals[sight.events.size] <= estimate(sight, slot).most
    }
}

spec fn fits(event: Event, slot: Int, is_closed: Bool, before: Int, after: Int) -> Bool {
  match event.action {
    :dropped(none, coins) => after == before or (is_closed and after == before + coins)
    :peeked(some(glimpse)) if is_closed and glimpse.slot == slot => after == before == glimpse.total
    else => after == before + (if is_at(event, slot) { coins_dropped(event) } else { 0 })
  }
}

// Whether `inside` is sure to include what the window held after `count` moves.
spec fn bounds(inside: Estimate, sight: Sight, slot: Int, count: Int) -> Bool {
  every totals: List<Int> {
    if could_have_held(sight, slot, totals) { inside.least <= totals[count] <= inside.most }
  }
}
