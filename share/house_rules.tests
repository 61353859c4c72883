import ./pie { Slice, sample_wall }

test "the house shares out a quarter more than the wall costs, unless the host chooses" {
  expect [1, 2, 3, 6].map(count => HouseRules {}.starting_coins(sample_wall(), count))
    == [21, 21, 14, 7]
  expect HouseRules { coins_each: 5 }.starting_coins(sample_wall(), 3) == 5
}

test "the cheapest wall and the dearest can both be bought" {
  (price, players) = (each(1, 20), each(2..=6))
  wall = List.filled(6, Slice { flavor: :apple, price, points: 1 })
  expect HouseRules {}.starting_coins(wall, players) * players >= 6 * price
}
