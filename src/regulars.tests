import ../share/pie { Slice, sample_wall }
import ../share/plates
import ./leg { Leg }
import ./menu
import ./helpers/offline { new_leg, take_turns }

test "a regular takes a good slice that they know is within reach" (regular: Regular, seed: u32) {
  var leg = new_leg(2), rng = random.new(seed)
  take_turns(edit leg, [:drop(3, 3), :peek(0), :drop(3, 3), :peek(0)])
  take_turns(edit leg, [regular.choose(leg.seen_by(0), edit rng)])
  expect leg.takers[3] == 0
}

test "regulars play any leg to its end without a refused move" (seed: u32) {
  var rng = random.new(seed)
  var leg = Leg(menu.surprise(edit rng), rng.between(2, 5), rng.between(1, 25), 0)
  while leg.turn is some(seat) {
    leg.play(seat, Regular.all[seat].choose(leg.seen_by(seat), edit rng))
  }
}

test "a regular can choose at any wall, whatever the people at the booth do" (seed: u32) {
  var rng = random.new(seed)
  (dearest, players) = (rng.between(1, 20), rng.between(2, 6))
  wall = sample_wall().map(slice => Slice { ..slice, price: rng.between(1, dearest) })
  var leg = Leg(wall, players, rng.between(1, 99), 1)
  while leg.turn is some(seat) {
    sight = leg.seen_by(seat)
    match rng.below(30) {
      0 => leg.give_up(seat)
      1..=3 => leg.miss_turn()
      4..=15 => leg.play(seat, rng.choice(open_choices(sight)) else never)
      else => leg.play(seat, Regular.all[seat % 5].choose(sight, edit rng))
    }
  }
}

test "each regular usually beats someone who plays at random" {
  regular = Regular.all[each(0..5)]
  var rng = random.new(7), wins = 0
  for _ in 0..20 {
    var leg = Leg(menu.surprise(edit rng), 2, 24, 1)
    while leg.turn is some(seat) {
      sight = leg.seen_by(seat)
      at_random = rng.choice(open_choices(sight)) else never
      leg.play(seat, if seat == 0 { regular.choose(sight, edit rng) } else { at_random })
    }

    if plates.is_best([leg.seen_by(0)], 0) { wins += 1 }
  }

  expect wins >= 15
}
