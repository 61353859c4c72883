// The house's suggestion for a wall, which the host can then change.
import random { Rng }
import ../share/pie { Flavor, Points, Price, Slice, Wall, window_count }

// No price can be met in a single turn. Points follow prices only loosely, so that some slices are
// bargains and worth a fight.
pub fn surprise(edit rng: Rng) -> Wall {
  flavors = rng.sample(Flavor.all, window_count)
  prices = rng.sample([4, 5, 5, 6, 6, 7, 8, 9, 10], window_count)
  var slices = List<Slice>()
  for slot, flavor in flavors {
    price = prices[slot]
    slices.push(Slice { flavor, price, points: price + rng.between(-2, 2) })
  }

  slices
}

test "a surprise has six different slices, and none can be bought in one turn" (seed: u32) {
  var rng = random.new(seed)
  wall = surprise(edit rng)
  expect Set.of(wall.map(slice => slice.flavor)).size == 6
  expect wall.all(slice => slice.price > 3)
}
