import ../share/pie { Slice, Slot, sample_wall }

test "a stamp stays the same only if every slice and house rule does" (
  slot: Slot,
  slice: Slice,
  rules: HouseRules,
) {
  booth = Booth { host_id: "ann", walls: [sample_wall()], players: [], since: Moment.epoch() }
  var changed = copy booth
  match each(0..5) {
    0 => changed.walls[0][slot].flavor = slice.flavor
    1 => changed.walls[0][slot].price = slice.price
    2 => changed.walls[0][slot].points = slice.points
    3 => changed.rules.coins_each = rules.coins_each
    else => changed.rules.pace = rules.pace
  }

  expect (changed.set_up_stamp() == booth.set_up_stamp()) == (changed == booth)
}
