import ./pie { sample_wall }

fn winners(takers: [Seat?]) -> List<Int> {
  [0, 1, 2].filter(seat => is_best(sample_wall(), takers, seat))
}

test "the most points win, and not the most slices" {
  takers: List<Seat?> = [0, none, none, 1, none, 0]
  expect [0, 1, 2].map(seat => points(sample_wall(), takers, seat)) == [5, 10, 0]
  expect winners(takers) == [1]
}

test "equal plates share the win" { expect winners([2, 2, 1, 0, none, none]) == [0, 2] }

test "nobody wins if no door has opened" {
  expect winners([none, none, none, none, none, none]).is_empty()
}
