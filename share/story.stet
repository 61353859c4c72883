// The moves that were made at one window, as far as a player may know them.
part of notebook

// A drop or a peek, and the coins that were in the window after it.
pub data StoryLine { event: Event, inside: Estimate }

// The oldest move is first. A Sight doesn't say where anyone else peeked, or which closed window
// they dropped into, so those moves are in no story.
pub fn story(sight: Sight, slot: Int) -> List<StoryLine> {
  var lines = List<StoryLine>()
  for at, event in sight.events {
    if coins_into(event, slot) > 0 or total_seen(event, slot) is not none {
      lines.push(StoryLine { event, inside: estimate_after(sight, slot, at + 1) })
    }
  }

  lines
}

// The coins that were in a window after the first `count` moves. An open door shows every drop, but
// behind a closed one there may be any of the coins that were only heard.
fn estimate_after(sight: Sight, slot: Int, count: Int) -> Estimate {
  if sight.takers[slot] is not none {
    total = sight.events[..count].sum(event => coins_into(event, slot))
    return Estimate { least: total, most: total }
  }

  (early, late) = (count_forward(sight, slot, count), count_back(sight, slot, count))
  Estimate { least: max(early.least, late.least), most: min(early.most, late.most) }
}

// What the player could tell at the time.
fn count_forward(sight: Sight, slot: Int, count: Int) -> Estimate {
  var inside = Estimate { least: 0, most: 0 }
  for at in 0..count {
    event = sight.events[at]
    inside.least += coins_into(event, slot)
    inside.most += coins_into(event, slot) + unseen_coins(event)
    if total_seen(event, slot) is some(total) { inside = Estimate { least: total, most: total } }
  }

  inside
}

// What they can tell from all that came later.
fn count_back(sight: Sight, slot: Int, count: Int) -> Estimate {
  var inside = estimate(sight, slot)
  for at in reverse count..sight.events.size {
    event = sight.events[at]
    inside.least -= coins_into(event, slot) + unseen_coins(event)
    inside.most -= coins_into(event, slot)
    if total_seen(event, slot) is some(total) { inside = Estimate { least: total, most: total } }
  }

  inside
}

fn total_seen(event: Event, slot: Int) -> Int? {
  if event.action is :peeked(some(glimpse)) and glimpse.slot == slot { glimpse.total } else { none }
}
