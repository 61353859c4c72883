// The walls that the tests play at.

// It costs 33 coins in all.
pub fn sample_wall() -> Wall {
  [
    Slice { flavor: :cherry, price: 4, points: 3 },
    Slice { flavor: :apple, price: 5, points: 7 },
    Slice { flavor: :lemon, price: 6, points: 5 },
    Slice { flavor: :pecan, price: 7, points: 10 },
    Slice { flavor: :lime, price: 8, points: 9 },
    Slice { flavor: :blueberry, price: 3, points: 2 },
  ]
}

// Every window costs a coin, and is worth its own number.
pub fn plain_wall() -> Wall {
  List.filled_by(6, slot => Slice { flavor: :apple, price: 1, points: slot + 1 })
}

pub fn wall_priced(prices: [Price]) -> Wall {
  prices.map(price => Slice { flavor: :apple, price, points: 5 })
}
