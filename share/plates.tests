import ./pie { sample_wall }

fn ended_with(takers: [Seat?]) -> Sight {
  Sight { seat: 0, wall: sample_wall(), purses: [0, 0, 0], takers, turn: none, events: [] }
}

fn winners(takers: [Seat?]) -> List<Int> {
  [0, 1, 2].filter(seat => is_best([ended_with(takers)], seat))
}

test "the most points win, and not the most slices" {
  takers: List<Seat?> = [0, none, none, 1, none, 0]
  expect [0, 1, 2].map(seat => points(sample_wall(), takers, seat)) == [5, 10, 0]
  expect winners(takers) == [1]
}

test "equal plates share the win" { expect winners([2, 2, 1, 0, none, none]) == [0, 2] }

test "nobody wins if no door has opened" {
  expect winners([none, none, none, none, none, none]).is_empty()
}

test "the most points over all the walls win, and not the most walls" {
  walls = [
    ended_with([0, none, none, none, none, 1]),
    ended_with([none, none, none, 1, none, none]),
    ended_with([0, none, none, none, none, none]),
  ]

  expect [0, 1, 2].map(seat => total(walls, seat)) == [6, 12, 0]
  expect [0, 1, 2].filter(seat => is_best(walls, seat)) == [1]
}

test "the ranking has the best total first, and ties in seat order" {
  walls = [ended_with([3, none, none, none, none, 3]), ended_with([none, 2, 1, none, none, none])]
  expect ranking(walls, 5) == [2, 1, 3, 0, 4]
}
