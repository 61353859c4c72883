import ../share/pie { Slice, Slot, sample_wall }
import ./helpers/offline { booth_in_break }

test "a stamp stays the same only if every slice and house rule does" (
  slot: Slot,
  slice: Slice,
  rules: HouseRules,
) {
  booth = Booth {
    host_id: "ann",
    walls: [sample_wall(), sample_wall()],
    players: [],
    since: Moment.epoch(),
  }

  var changed = copy booth
  index = each(0, 1)
  match each(0..7) {
    0 => changed.walls[index][slot].flavor = slice.flavor
    1 => changed.walls[index][slot].price = slice.price
    2 => changed.walls[index][slot].points = slice.points
    3 => changed.rules.coins_each = rules.coins_each
    4 => changed.walls.push(sample_wall())
    5 => changed.rules.wall_count = rules.wall_count
    else => changed.rules.pace = rules.pace
  }

  expect (changed.set_up_stamp() == booth.set_up_stamp()) == (changed == booth)
}

// ## Breaks

test "a break awaits each person who's still in, and the last of them begins the next wall" {
  var booth = booth_in_break([:person("ann"), :regular(:gus), :person("bo"), :person("cy")])
  var contest = booth.contest else never
  now = Moment.epoch() + 1m
  expect booth.awaited() == [0, 2, 3]
  contest.press_ready(0)
  contest.give_up(2)
  booth.record(contest, now)
  expect booth.awaited() == [3] and booth.deadline() == Moment.epoch() + 2m

  // The sample wall's 33 coins and a quarter more are shared among all four seats.
  is_leaving = each(false, true)
  if is_leaving { contest.give_up(3) } else { contest.press_ready(3) }
  booth.record(contest, now)
  next = booth.contest?.current else never
  expect next.wall == sample_wall() and booth.since == now and booth.awaited().is_empty()
  expect next.purses == [11, 11, 0, if is_leaving { 0 } else { 11 }]
}
